#!/usr/bin/env python3
"""Interrupts runs, which should stop the workload and still report what was measured."""
import os
import signal
import time

from harness import finish, run_tests, start, write_calls


def interrupt(how, last_step):
    process = start(f"""
        say("begin a")
        append("log", 5000)
        os.symlink(str(os.getpid()), "ready")
        {last_step}
    """, "--interval", "200ms")
    deadline = time.monotonic() + 60
    while not os.path.islink("ready"):
        assert time.monotonic() < deadline
        time.sleep(0.01)
    process.send_signal(how)
    report = finish(process, -how)
    assert report["problems"][0] == "the run was interrupted"
    assert not os.path.exists("/proc/" + os.readlink("ready"))
    return report


def test_in_a_batch():
    report = interrupt(signal.SIGTERM, "time.sleep(60)")
    assert write_calls(report["batches"][0]) == {("foreground", "main"): 5000}
    assert report["factor"] is None


def test_among_announcements():
    interrupt(signal.SIGINT, 'while True: say("end 1"); say("begin next")')


# A script that's started in the background inherits an ignored SIGINT.
signal.signal(signal.SIGINT, signal.default_int_handler)
run_tests(globals())
