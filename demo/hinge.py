#!/usr/bin/env python3
"""A toy solver to try giveup on. It loads a stiffening spring in five steps.

    hinge.py [STIFFNESS]

With no argument it uses Newton's method. Given a stiffness, it uses that in every iteration, which
is unstable if it's too low and slow if it's too high. SIGUSR1 makes it save and stop.
"""
import itertools
import signal
import sys
import time

fixed_stiffness = float(sys.argv[1]) if len(sys.argv) > 1 else None
requests = []
signal.signal(signal.SIGUSR1, lambda *_: requests.append("save"))


def unbalanced_force(load, bend):
    return load - bend - bend * bend * bend


bend = 0.0
for step in range(1, 6):
    print(f"Load step {step}")
    load = 2.0 * step
    for iteration in itertools.count(1):
        move = unbalanced_force(load, bend) / (fixed_stiffness or 1 + 3 * bend * bend)
        bend += move
        force = unbalanced_force(load, bend)
        print(f"  iteration {iteration}: force = {abs(force):.3E}, move = {abs(move):.3E}")
        time.sleep(0.02)
        if requests:
            print("Pretending to save, and stopping.")
            sys.exit(0)
        if abs(force) < 1e-4 and abs(move) < 1e-4:
            break
