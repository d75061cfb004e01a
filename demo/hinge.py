#!/usr/bin/env python3
"""A toy solver to try giveup on. It loads a stiffening spring in five steps.

    hinge.py [--table] [STIFFNESS]

With no argument it uses Newton's method. Given a stiffness, it uses that in every iteration, which
is unstable if it's too low and slow if it's too high. SIGUSR1 makes it save and stop.
With --table, it names its residuals only in a heading.
"""
import itertools
import signal
import sys
import time

is_table = "--table" in sys.argv
operands = [word for word in sys.argv[1:] if word != "--table"]
fixed_stiffness = float(operands[0]) if operands else None
requests = []
signal.signal(signal.SIGUSR1, lambda *_: requests.append("save"))


def unbalanced_force(load, bend):
    return load - bend - bend * bend * bend


bend = 0.0
for step in range(1, 6):
    print(f"Load step {step}")
    if is_table:
        print(" Iter   Force (N)   Move[mm]   CPU time")
    load = 2.0 * step
    for iteration in itertools.count(1):
        move = unbalanced_force(load, bend) / (fixed_stiffness or 1 + 3 * bend * bend)
        bend += move
        force = unbalanced_force(load, bend)
        if is_table:
            print(f"{iteration:5}   {abs(force):9.3E}   {abs(move):9.3E}  {time.process_time():.2f}")
        else:
            print(f"  iteration {iteration}: force = {abs(force):.3E}, move = {abs(move):.3E}")
        time.sleep(0.02)
        if requests:
            print("Pretending to save, and stopping.")
            sys.exit(0)
        if abs(force) < 1e-4 and abs(move) < 1e-4:
            break
