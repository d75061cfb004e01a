"""Workers that the solvers in processes.py fork, to show which processes a signal reaches."""
import ctypes
import os
import signal
import threading
import time

# SIGALRM is left out, since it ends a worker that's stuck.
EVERYTHING = signal.valid_signals() - {signal.SIGALRM}


def listeners(kind):
    """Returns how each prepares for the signal, and a wait that returns once it has come."""
    def block_it():
        block({kind})

    def wait():
        signal.sigwait({kind})

    def wait_in_thread():
        in_thread(wait)

    def wait_briefly_and_often():
        while not signal.sigtimedwait({kind}, 0.0002):
            pass

    def poll():
        while kind not in signal.sigpending():
            time.sleep(0.02)

    def read_signalfd():
        os.read(signalfd(kind), 128)

    several = {kind, signal.SIGALRM}
    return {
        "sigwait": (block_it, wait),
        "several": (lambda: block(several), lambda: signal.sigwaitinfo(several)),
        "short_waits": (block_it, wait_briefly_and_often),
        "polling": (block_it, poll),
        "thread": (block_it, wait_in_thread),
        "signalfd": (block_it, read_signalfd),
        "all_sigwait": (block_everything, wait),
        "all_thread": (block_everything, wait_in_thread),
        "all_signalfd": (block_everything, read_signalfd),
    }


def helpers(kind):
    """Returns how each prepares, though not for this signal, and a wait until it's told to end."""
    other = signal.SIGUSR2 if kind == signal.SIGUSR1 else signal.SIGUSR1

    def nothing():
        pass

    def wait_for_other(seconds=0.2):
        until_told(lambda: signal.sigtimedwait({other}, seconds))

    def block_everything_for_other_signalfd():
        block_everything()
        signalfd(other)

    return {
        "asleep": (nothing, until_told),
        "busy": (nothing, lambda: until_told(nothing)),
        "other_sigwait": (lambda: block({other}), wait_for_other),
        "other_short_waits": (lambda: block({other}), lambda: wait_for_other(0.001)),
        "inherited_signalfd": (lambda: signalfd(kind), until_told),
        "all_asleep": (block_everything, until_told),
        "all_other_thread": (block_everything, lambda: in_thread(wait_for_other)),
        "all_other_signalfd": (block_everything_for_other_signalfd, until_told),
    }


def start_listeners_and_helpers(kind):
    """Returns once each has left the group and is waiting. Each prints its name when it's done."""
    ready, announce = os.pipe()
    for name, (prepare, wait) in (listeners(kind) | helpers(kind)).items():
        if os.fork() == 0:
            os.setsid()
            signal.alarm(60)
            prepare()
            os.close(announce)
            wait()
            if name in helpers(kind):  # It dies here if it was sent the signal.
                signal.pthread_sigmask(signal.SIG_SETMASK, [])
            os.write(1, f"done {name}\n".encode())
            os._exit(0)
    os.close(announce)
    os.read(ready, 1)
    time.sleep(0.5)


def dismiss_helpers_after_listeners(kind):
    deadline = time.monotonic() + 10
    left = len(listeners(kind))
    while left > 0 and time.monotonic() < deadline:
        left -= os.waitpid(-1, os.WNOHANG)[0] != 0
        time.sleep(0.02)
    time.sleep(0.5)
    open("told", "w").close()


def become_daemon():
    os.setsid()
    if os.fork() != 0:
        os._exit(0)


# How each of the counters below stays in the solver's process group, or leaves it.
MOVES = [lambda: None, lambda: os.setpgid(0, 0), os.setsid, become_daemon, os.setsid]


def start_counters(kind):
    """Starts workers that print how often they heard the signal, and suspends the last."""
    ready, announce = os.pipe()
    for number, move in enumerate(MOVES):
        if (worker := os.fork()) == 0:
            move()
            signal.alarm(60)
            heard = []
            signal.signal(kind, lambda *_: heard.append(1))
            os.close(announce)
            while not heard:
                time.sleep(0.02)
            time.sleep(0.3)
            os.write(1, f"worker {number} heard {len(heard)}\n".encode())
            os._exit(0)
    os.close(announce)
    os.read(ready, 1)
    os.kill(worker, signal.SIGSTOP)


def block(kinds):
    signal.pthread_sigmask(signal.SIG_BLOCK, kinds)


def block_everything():
    block(EVERYTHING)


def in_thread(function):
    thread = threading.Thread(target=function)
    thread.start()
    thread.join()


def signalfd(kind):
    return ctypes.CDLL(None).signalfd(-1, (ctypes.c_ulong * 16)(1 << (kind - 1)), 0)


def until_told(pause=lambda: time.sleep(0.02)):
    while not os.path.exists("told"):
        pause()
