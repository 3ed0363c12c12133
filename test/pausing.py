#!/usr/bin/env python3
"""Suspends the program while it waits for cleanup. The engine keeps running."""
import signal
import time

from engine import MIB
from harness import finish, run_tests, start_until_ready, write_calls


def start_waiting(source, *options):
    """Returns once the workload has run this, and is about to send `settle`."""
    source += "\nready(); say('settle')"
    return start_until_ready(source, "--children", "--cleanup", "compact", "--quiet", "1s", *options)


def pause(process, seconds):
    process.send_signal(signal.SIGSTOP)
    time.sleep(seconds)
    process.send_signal(signal.SIGCONT)


def cleanup_of(process):
    [batch] = finish(process)["batches"]
    return sum(size for (work, _), size in write_calls(batch).items() if work == "cleanup")


def test_in_the_middle_of_a_sample():
    """With a short interval, the program is nearly always reading the idle children."""
    process = start_waiting("""
child = Child("compact")
exited, running = os.pipe()
for _ in range(500):
    fork(lambda: (os.close(running), os.read(exited, 1)))
batch("a")
child.send("for _ in range(32): write_new(MIB); time.sleep(0.3)")
""", "--interval", "1ms")
    for _ in range(2):
        time.sleep(1.5)
        pause(process, 2)
    assert cleanup_of(process) == 32 * MIB


def test_while_cleanup_runs_in_children_that_leave_no_trace():
    """Nothing waits for them, so the samples on either side of the pause show the same totals."""
    process = start_waiting("""
import signal
signal.signal(signal.SIGCHLD, signal.SIG_IGN)
def step(size):
    child = Child("compact")
    child.write(size)
    time.sleep(0.2)
    child.exit()
def compact():
    time.sleep(0.3)
    os.kill(os.getppid(), signal.SIGSTOP)
    for _ in range(10):
        step(1)
    os.kill(os.getppid(), signal.SIGCONT)
    time.sleep(0.1)
    child = Child("compact")
    child.write(MIB)
    time.sleep(60)
batch("a")
worker("launcher", compact)
""", "--quiet", "2s")
    assert cleanup_of(process) == MIB


def test_a_pause_does_not_use_up_the_settle_limit():
    source = "batch('a'); ready(); say('settle')"
    process = start_until_ready(source, "--quiet", "1s", "--settle-limit", "2s")
    time.sleep(0.3)
    pause(process, 3)
    assert finish(process)["problems"] == []


run_tests(globals())
