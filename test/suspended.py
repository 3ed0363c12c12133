#!/usr/bin/env python3
"""Runs workloads that get suspended. The program has to say so, and go on waiting."""
import os
import pty
import random
import select
import signal
import subprocess

from harness import finish, run_tests, running, start, start_until_ready

NOTICE = (
    b"bytes-asked: the workload is suspended, and the run is waiting for it."
    b" A workload can't use the terminal, even to ask for a password\n"
)


def test_one_that_reads_the_terminal():
    keyboard, terminal = pty.openpty()
    process = start_until_ready(
        "ready(); open('/dev/tty').readline()",
        stdin=terminal,
        stderr=subprocess.PIPE,
        start_new_session=True,
        preexec_fn=lambda: os.close(os.open(os.ttyname(terminal), os.O_RDWR)),
    )
    try:
        assert select.select([process.stderr], [], [], 3)[0], "nothing was said"
        assert os.read(process.stderr.fileno(), 4096) == NOTICE
        assert not select.select([process.stderr], [], [], 1.5)[0]
    finally:
        os.write(keyboard, b"\x03")  # Ctrl-C
        report = finish(process, -signal.SIGINT)
    assert report["problems"] == ["the run was interrupted", "no batch was announced"]


# A child of the workload suspends it for each of these times, and lets it run for a moment between.
SUSPEND = """
import signal
def suspend(times, how=signal.SIGSTOP):
    workload = os.getpid()
    def control():
        for seconds in times:
            os.kill(workload, how)
            time.sleep(seconds)
            os.kill(workload, signal.SIGCONT)
            time.sleep(0.005)
    os.waitpid(fork(control), 0)
"""


def check(runs):
    """Each run has a workload, options, and how many times it's suspended for over a second."""
    processes = [start(SUSPEND + source, *options, stderr=subprocess.PIPE) for source, options, _ in runs]
    for process, run in zip(processes, runs):
        printed = process.stderr.read()
        assert finish(process)["problems"] == [] and printed == NOTICE * run[2], (run, printed)


def test_each_long_suspension_is_pointed_out_once_whatever_its_cause_and_the_options():
    draw, runs = random.Random(1), []
    with running() as pid:
        server = ("--children", "--pid", pid)
        for options in [(), ("--children",), ("--interval", "1ms"), ("--interval", "4s"), server] * 3:
            times = [draw.choice([0.1, 0.3, 2, 3]) for _ in range(draw.randrange(1, 4))]
            how = draw.choice(["SIGSTOP", "SIGTSTP", "SIGTTIN", "SIGTTOU"])
            steps = ["say('begin a')", "say('end 1')", "say('settle')"]
            steps.insert(draw.randrange(4), f"suspend({times}, signal.{how})")
            runs.append(("; ".join(steps), options, sum(seconds > 1 for seconds in times)))
        check(runs)


def test_a_sleep_is_not_a_suspension_and_nor_are_many_short_ones():
    check([
        ("batch('a', lambda: suspend([3]))", (), 1),
        ("batch('a', lambda: time.sleep(3))", (), 0),
        ("batch('a', lambda: suspend([0.2] * 15))", (), 0),
    ])


def test_one_whose_main_thread_has_exited():
    check([("""
batch("a")
threading.Thread(target=lambda: (time.sleep(0.2), suspend([2]), os._exit(0))).start()
ctypes.CDLL(None).pthread_exit(0)
""", (), 1)])


def test_one_that_a_debugger_holds():
    check([("""
def debug(workload, libc=ctypes.CDLL(None)):
    assert libc.ptrace(16, workload, 0, 0) == 0  # PTRACE_ATTACH
    time.sleep(2)
    libc.ptrace(17, workload, 0, 0)  # PTRACE_DETACH
ctypes.CDLL(None).prctl(0x59616d61, ctypes.c_long(-1), 0, 0, 0)  # PR_SET_PTRACER_ANY
batch("a", lambda: os.waitpid(fork(lambda: debug(os.getppid())), 0))
""", (), 1)])


# A script that's started in the background inherits an ignored SIGINT.
signal.signal(signal.SIGINT, signal.default_int_handler)
run_tests(globals())
