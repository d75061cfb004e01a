#!/usr/bin/env python3
"""Runs the built program on real processes, for what a simulated machine can't show."""
import contextlib
import os
import resource
import shlex
import signal
import subprocess
import sys
import termios
import time

import workers

# Every solver below begins with this. None of them flushes its output, and none outlasts a minute.
PRELUDE = """
import os, signal, sys, time
signal.alarm(60)

def diverge():
    print("step 1\\niteration 1 force 0\\nstep 2")
    for n in range(1, 12):
        print(f"iteration {n} force 1e{n}")

def save(*_):
    time.sleep(0.5)
    open("saved", "w").close()
    sys.exit(0)
"""


def solver(code):
    return [sys.executable, "-E", "-c", PRELUDE + code]


def solver_with_workers(code):
    folder = os.path.dirname(os.path.abspath(workers.__file__))
    return solver(f"sys.path.insert(0, {folder!r})\nimport workers\n{code}")


def under_shell(command):
    return ["sh", "-c", shlex.join(command) + "; exit $?"]


def start(command, options="", **streams):
    words = [os.environ["PROGRAM"], "-r", "force=1e-3", *options.split(), "run", *command]
    pipes = {"stdin": subprocess.PIPE, "stdout": subprocess.PIPE, "stderr": subprocess.PIPE}
    return subprocess.Popen(words, **(pipes | streams))


def finish(tool, exit_code, data=None):
    output, report = tool.communicate(data, timeout=50)
    assert tool.returncode == exit_code, (tool.returncode, report)
    return output, report.decode()


def wait_until(condition):
    deadline = time.monotonic() + 30
    while not condition():
        assert time.monotonic() < deadline
        time.sleep(0.02)


def is_running(pid):
    try:
        with open(f"/proc/{pid}/stat") as stat:
            return stat.read().rpartition(") ")[2][0] != "Z"
    except (FileNotFoundError, ProcessLookupError):
        return False


def read_screen(screen):
    shown = b""
    with contextlib.suppress(OSError):  # That's how a terminal says that it has closed.
        while chunk := os.read(screen, 4096):
            shown += chunk
    return shown


def write_log(forces):
    """Writes one step to the file `log`, for a shell to print, and returns its bytes."""
    text = "step 1\n" + "".join(f"iteration {n} force={force}\n" for n, force in enumerate(forces, 1))
    with open("log", "w") as log:
        log.write(text)
    return text.encode()


def test_bytes_pass_through_unchanged():
    data = bytes(range(256)) * 20_000 + b"\nstep 1 iteration 1 force 0\n"
    output, _ = finish(start(["cat"]), 0, data)
    assert output == data


def test_a_solver_saves_even_though_its_launcher_dies():
    command = solver("signal.signal(signal.SIGUSR1, save); diverge(); time.sleep(60)")
    _, report = finish(start(under_shell(command)), 1)
    assert os.path.exists("saved") and "SIGTERM" not in report, report


def test_a_solver_saves_even_though_timeout_moved_it_to_another_group():
    command = solver("signal.signal(signal.SIGUSR1, save); diverge(); time.sleep(60)")
    _, report = finish(start(under_shell(["timeout", "60", *command]), "--save-grace 10s"), 1)
    assert os.path.exists("saved") and "SIGTERM" not in report, report


def test_a_solver_that_waits_for_the_request_gets_it_under_timeout_or_setsid():
    command = solver("""
import threading
signal.pthread_sigmask(signal.SIG_BLOCK, {signal.SIGUSR1})
threading.Timer(0.3, diverge).start()
signal.sigwait({signal.SIGUSR1})
print("SAVED")
""")
    for launcher in under_shell(["timeout", "60", *command]), ["setsid", *command]:
        output, report = finish(start(launcher, "--save-grace 10s"), 1)
        assert output.endswith(b"SAVED\n") and "by SIGUSR1.\nThe command" in report, report


def test_a_signal_reaches_all_that_wait_for_it_and_spares_all_others():
    for name, is_request in ("usr1", True), ("xcpu", True), ("usr1", False), ("usr2", False):
        kind = signal.Signals[f"SIG{name.upper()}"]
        command = solver_with_workers(f"""
workers.start_listeners_and_helpers(signal.{kind.name})
signal.signal(signal.{kind.name}, signal.SIG_IGN)
print(flush=True)
if {is_request}:
    diverge()
workers.dismiss_helpers_after_listeners(signal.{kind.name})
""")
        tool = start(command, f"--save-signal {name} --save-grace 20s --term-grace 1s"
                     if is_request else "--step-time 20s --save-file STOP --save-grace 1s")
        if not is_request:
            os.read(tool.stdout.fileno(), 1)
            tool.send_signal(kind)
        output, _ = tool.communicate(timeout=50)
        done = {line[5:] for line in output.decode().splitlines() if line.startswith("done ")}
        everyone = {*workers.listeners(kind), *workers.helpers(kind)}
        assert done == everyone, (name, everyone - done)
        assert tool.returncode == (1 if is_request else 4)
        os.remove("told")


def test_every_save_signal_reaches_every_worker_once():
    for name in "usr1", "usr2", "int", "term", "hup", "quit", "xcpu":
        command = solver_with_workers(f"workers.start_counters(signal.SIG{name.upper()}); diverge()")
        output, _ = finish(start(command, f"--save-signal {name} --save-grace 10s"), 1)
        heard = sorted(line for line in output.decode().splitlines() if line.startswith("worker"))
        expected = [f"worker {number} heard 1" for number in range(len(workers.MOVES))]
        assert heard == expected, (name, heard)


def test_the_request_spares_a_helper_that_left_the_group_and_would_die_of_it():
    command = solver("""
import subprocess
helper = "until test -e saved; do sleep 0.1; done; touch copied"
subprocess.Popen(["timeout", "60", "sh", "-c", helper], start_new_session=True)
signal.signal(signal.SIGUSR1, save)
diverge()
time.sleep(60)
""")
    finish(start(command), 1)
    assert os.path.exists("copied")


def test_another_run_is_not_asked_to_save():
    command = solver("signal.signal(signal.SIGUSR1, save); print(flush=True); sys.stdin.read()")
    other = start(command)
    other.stdout.readline()
    finish(start(solver("diverge(); time.sleep(60)")), 1)
    finish(other, 4)
    assert not os.path.exists("saved")


def test_a_solver_sees_its_save_file():
    command = solver("""
diverge()
while not os.path.exists("STOP"):
    time.sleep(0.02)
save()
""")
    _, report = finish(start(command, "--save-file STOP"), 1)
    assert os.listdir() == ["saved"] and "by creating STOP" in report, report


def test_a_stop_by_save_file_is_reported_and_leaves_no_file():
    log = write_log(["5"] * 18)
    command = ["sh", "-c", "cat log; until test -e STOP; do sleep 0.1; done; echo SAVED"]
    output, report = finish(start(command, "--save-file STOP --step-time 30s --save-grace 10s"), 1)
    assert output == log + b"SAVED\n" and not os.path.exists("STOP")
    assert report.startswith("Gave up in load step 1, at iteration 18: force is stuck on a plateau.\n"
                             "Last load step that settled: none\n"
                             "Trend of force: level\n"
                             "Asked the solver to save and stop, by creating STOP.\n"
                             "The command exited with code 0."), report


def test_a_solver_in_the_background_is_still_watched():
    command = solver("signal.signal(signal.SIGUSR1, save); time.sleep(1); diverge(); time.sleep(60)")
    finish(start(["sh", "-c", shlex.join(command) + " &"]), 1)
    assert os.path.exists("saved")


def test_a_suspended_solver_is_woken_to_save():
    command = solver("""
signal.signal(signal.SIGUSR1, save)
if os.fork() == 0:
    signal.signal(signal.SIGUSR1, signal.SIG_DFL)
    os.kill(os.getppid(), signal.SIGSTOP)
    diverge()
time.sleep(60)
""")
    finish(start(command), 1)
    assert os.path.exists("saved")


def test_a_deaf_solver_is_killed():
    log = write_log(["9", "8", "7", "NaN", "NaN", "NaN"])
    command = ["sh", "-c", "trap '' USR1 TERM; cat log; exec sleep 60"]
    output, report = finish(start(command, "--save-grace 300ms --term-grace 300ms"), 1)
    assert output == log and "sent SIGKILL.\nThe command was ended by SIGKILL." in report, report


def test_a_deaf_solver_is_killed_with_a_worker_that_left_its_group():
    command = solver("""
for kind in signal.SIGUSR1, signal.SIGTERM:
    signal.signal(kind, signal.SIG_IGN)
parent = os.getpid()
if os.fork() == 0:
    signal.alarm(60)
    os.setsid()
    print(parent, os.getpid())
    diverge()
    while True:
        print("still going")
time.sleep(60)
""")
    output, report = finish(start(command, "--save-grace 500ms --term-grace 500ms"), 1)
    pids = [int(word) for word in output.split(maxsplit=2)[:2]]
    assert "ended by SIGKILL" in report and not any(map(is_running, pids)), report


def test_a_signal_is_noticed_during_a_flood_of_output():
    command = solver("""
signal.signal(signal.SIGUSR1, save)
open("ready", "w").close()
while True:
    os.write(1, b"chatter\\n" * 1000)
""")
    tool = start(command, stdout=subprocess.DEVNULL)
    wait_until(lambda: os.path.exists("ready"))
    tool.terminate()
    finish(tool, -signal.SIGTERM)
    assert os.path.exists("saved")


def test_no_signal_that_would_end_us_loses_the_solvers_work():
    # These can't be received, or mean a fault of our own, or don't end a program.
    left_out = ("KILL STKFLT PIPE XFSZ ILL TRAP ABRT BUS FPE SEGV SYS "
                "STOP TSTP TTIN TTOU CONT CHLD URG WINCH")
    kinds = signal.valid_signals() - {signal.Signals[f"SIG{name}"] for name in left_out.split()}
    command = solver("""
for kind in signal.SIGUSR1, signal.SIGUSR2:
    signal.signal(kind, save)
print(flush=True)
time.sleep(60)
""")
    for send in os.kill, os.killpg:
        tools = {kind: start(command, start_new_session=True) for kind in kinds}
        for kind, tool in tools.items():
            tool.stdout.readline()
            resource.prlimit(tool.pid, resource.RLIMIT_CORE, (0, 0))
            send(tool.pid, kind)
        for kind, tool in tools.items():
            is_warning = kind in (signal.SIGUSR1, signal.SIGUSR2)
            _, report = finish(tool, 4 if is_warning else -kind)
            assert "exited with code 0" in report, (kind, report)
            assert is_warning or "interrupted by SIG" in report, (kind, report)


def test_a_stalled_reader_holds_the_solver_up_but_loses_nothing():
    command = solver("""
print("step 1")
for _ in range(2000):
    print("x" * 9999)
open("printed", "w").close()
print("iteration 1 force 0")
""")
    tool = start(command, "--step-time 5s")
    time.sleep(6)
    assert not os.path.exists("printed")
    output, _ = finish(tool, 0)
    assert output.count(b"x") == 2000 * 9999


def test_a_stalled_reader_does_not_hold_up_a_save():
    command = solver("""
signal.signal(signal.SIGUSR1, signal.SIG_IGN)
open("ready", "w").close()
for _ in range(2000):
    print("x" * 9999)
save()
""")
    tool = start(command)
    wait_until(lambda: os.path.exists("ready"))
    time.sleep(1)
    tool.terminate()
    tool.wait(timeout=30)
    _, report = finish(tool, -signal.SIGTERM)
    assert os.path.exists("saved") and "its reader stalled" in report, report


def start_and_outlive_solver():
    """Returns once the solver has ended, and some of its output is still waiting for us."""
    tool = start(solver("print(os.getpid(), 'x' * 500_000); print('step 1 iteration 1 force 0')"))
    pid = int(os.read(tool.stdout.fileno(), 100).split()[0])
    wait_until(lambda: not is_running(pid))
    time.sleep(0.2)
    return tool


def test_a_signal_after_the_solver_has_ended_still_brings_the_report():
    for kind in signal.SIGINT, signal.SIGTERM:
        tool = start_and_outlive_solver()
        tool.send_signal(kind)
        tool.wait(timeout=30)
        _, report = finish(tool, -kind)
        assert "settled: 1" in report and "its reader stalled" in report, report


def test_a_warning_after_the_solver_has_ended_loses_nothing():
    for kind in signal.SIGUSR1, signal.SIGUSR2:
        tool = start_and_outlive_solver()
        tool.send_signal(kind)
        output, report = finish(tool, 0)
        assert "settled: 1" in report and output.endswith(b"force 0\n"), report


def test_a_frozen_terminal_does_not_hold_up_a_stop():
    command = solver("""
signal.signal(signal.SIGUSR1, signal.SIG_IGN)
signal.signal(signal.SIGTERM, save)
diverge()
time.sleep(60)
""")
    screen, terminal = os.openpty()
    termios.tcflow(terminal, termios.TCOOFF)  # as Ctrl-S does
    tool = start(command, "--save-grace 500ms", stdout=terminal, stderr=terminal)
    wait_until(lambda: os.path.exists("saved"))
    termios.tcflow(terminal, termios.TCOON)
    os.close(terminal)
    assert b"so it was sent SIGTERM" in read_screen(screen) and tool.wait(timeout=30) == 1


def test_a_terminal_is_told_of_the_wait():
    screen, terminal = os.openpty()
    tool = start(solver("diverge(); time.sleep(60)"), stderr=terminal)
    os.close(terminal)
    assert b"cuts the wait short.\r\nGave up" in read_screen(screen) and tool.wait(timeout=30) == 1


def test_a_full_disk_does_not_stop_the_run():
    command = solver("print('step 1'); time.sleep(0.5); print('iteration 1 force 0')")
    with open("/dev/full", "w") as full:
        _, report = finish(start(command, stdout=full), 5)
    assert "settled: 1" in report and "output was lost" in report, report


def test_the_solver_does_not_outlive_a_killed_wrapper():
    tool = start(under_shell(solver("print(os.getpid()); time.sleep(60)")))
    pid = int(tool.stdout.readline())
    tool.kill()
    tool.wait()
    wait_until(lambda: not is_running(pid))


def test_a_solver_that_settles_and_then_fails_is_reported():
    log = write_log(["5", "1e-9"])
    output, report = finish(start(["sh", "-c", "cat log; exit 7"]), 3)
    assert output == log and "settled: 1\nThe command exited with code 7." in report, report


def test_a_missing_program_is_reported():
    _, report = finish(start(["./absent"]), 2)
    assert report.startswith("giveup: can't run ./absent"), report


top = os.getcwd()
for name, test in list(globals().items()):
    if name.startswith("test_"):
        os.mkdir(f"{top}/{name}")
        os.chdir(f"{top}/{name}")
        test()
