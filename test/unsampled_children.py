#!/usr/bin/env python3
"""Runs engines that fork, without --children. A child then only counts once it has been waited for."""
import itertools

from harness import measure, run_tests, running

CAUTION = (
    "the engine had child processes, which only count once it has waited for them."
    " Pass --children to measure them as they run"
)


def test_cleanup_in_a_child_that_starts_after_the_batch():
    report = measure("""
        say("begin a")
        say("end 1")
        if os.fork() == 0:
            append("/dev/null", MIB)
            time.sleep(1)
            os._exit(0)
        say("settle")
        say("begin b")
        os.wait()
        say("end 1")
        say("settle")
    """)
    assert report["cautions"] == [CAUTION], report


def test_every_child_that_may_be_misplaced_is_pointed_out():
    """Only one that's started and waited for between two announcements is sure of its place."""
    lines = ["begin a", "end 1", "settle", "begin b", "end 1", "settle"]
    for started, waited in itertools.combinations_with_replacement(range(len(lines) + 1), 2):
        report = measure(f"""
            for at, line in enumerate({lines} + [None]):
                if at == {started} and os.fork() == 0:
                    append("/dev/null", 100)
                    os._exit(0)
                if at == {waited}:
                    os.wait()
                if line:
                    say(line)
        """, "--quiet", "10ms", "--interval", "10ms")
        assert report["cautions"] == ([] if started == waited else [CAUTION]), (started, waited)
        assert report["unassigned"]["write_calls"] == 100


def test_a_server_that_forks_after_the_last_announcement():
    with running() as pid:
        report = measure("""
            say("begin a")
            say("end 1")
            tell("fork(lambda: None)")
        """, "--pid", pid)
    assert report["cautions"] == [CAUTION], report


run_tests(globals())
