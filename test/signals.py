#!/usr/bin/env python3
"""Sends signals. A run that's interrupted stops the workload, and reports what was measured."""
import os
import signal
import time

from harness import finish, measure, run_tests, start_until_ready, write_calls


def interrupt(how, last_step):
    process = start_until_ready(f"""
        say("begin a")
        append("log", 5000)
        ready()
        {last_step}
    """, "--interval", "200ms")
    process.send_signal(how)
    report = finish(process, -how)
    assert report["problems"][0] == "the run was interrupted"
    assert not os.path.exists("/proc/" + os.readlink("ready"))
    return report


def test_in_a_batch():
    report = interrupt(signal.SIGTERM, "time.sleep(60)")
    assert write_calls(report["batches"][0]) == {("foreground", "main"): 5000}
    assert report["factor"] is None


def test_among_announcements():
    interrupt(signal.SIGINT, 'while True: say("end 1"); say("begin next")')


def test_during_a_settle_the_run_is_said_to_have_ended_early():
    source = "batch('a'); worker('gc', lambda: (ready(), compute(3600))); say('settle')"
    process = start_until_ready(source, "--cleanup", "gc", "--quiet", "1s")
    time.sleep(0.3)
    process.send_signal(signal.SIGTERM)
    assert finish(process, -signal.SIGTERM)["cautions"] == [
        "the run ended before cleanup was seen to settle. Announce `settle` before exiting"
    ]


def test_a_suspended_workload_is_waited_for_without_spinning():
    before = os.times()
    measure("""
        say("begin a")
        if os.fork() == 0:
            time.sleep(3)
            os.kill(os.getppid(), 18)  # SIGCONT
            os._exit(0)
        os.kill(os.getpid(), 19)  # SIGSTOP
        say("end 1")
    """)
    after = os.times()
    used = after.children_user + after.children_system - before.children_user - before.children_system
    assert used < 1.5, used


# A script that's started in the background inherits an ignored SIGINT.
signal.signal(signal.SIGINT, signal.default_int_handler)
run_tests(globals())
