#!/usr/bin/env python3
"""Runs engines with child processes, whose writes Linux only counts once they've been waited for."""
from harness import measure, run_tests

CAUTION = "the engine had child processes, which only count once it has waited for them"


def test_cleanup_in_a_child_that_starts_after_the_batch():
    report = measure("""
        say("begin a")
        say("end 1")
        if os.fork() == 0:
            append("/dev/null", MIB)
            time.sleep(1)
            os._exit(0)
        say("settle")
        say("begin b")
        os.wait()
        say("end 1")
        say("settle")
    """)
    assert report["cautions"] == [CAUTION], report


run_tests(globals())
