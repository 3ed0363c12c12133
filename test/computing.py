#!/usr/bin/env python3
"""Runs engines whose threads compute without writing while the workload waits for cleanup."""
from engine import MIB
from harness import measure, run_tests, write_calls


def run(name, work, *options, exit_code=0):
    """After one batch, a thread of this name does the work, and the workload waits for cleanup."""
    return measure(f"""
        worker("compact-idle", lambda: None)
        say("begin a")
        append("a", 4096)
        say("end 4096")
        worker("{name}", lambda: [{work}])
        say("settle")
    """, "--cleanup", "compact*", *options, exit_code=exit_code)


def test_cleanup_that_computes_between_its_writes_is_waited_for():
    report = run("compact", 'append("one", MIB), compute(3), append("two", MIB)', "--quiet", "1s")
    [batch] = report["batches"]
    assert write_calls(batch) == {("foreground", "main"): 4096, ("cleanup", "compact"): 2 * MIB}, batch


def test_cleanup_that_computes_without_end_never_settles():
    report = run("compact", "compute(3600)", "--quiet", "1s", "--settle-limit", "3s", exit_code=1)
    assert report["problems"] == ["cleanup didn't settle within 3s"]


def test_a_workload_whose_last_settle_ran_out_is_not_told_to_announce_it():
    work = 'append("one", 4096), compute(3600)'
    report = run("compact", work, "--quiet", "1s", "--settle-limit", "2s", exit_code=1)
    assert report["problems"] == ["cleanup didn't settle within 2s"] and report["cautions"] == [], report


def test_another_thread_may_compute():
    assert run("worker", "compute(3600)", "--quiet", "1s", "--settle-limit", "3s")["problems"] == []


def test_a_cleanup_thread_may_wake_now_and_then():
    """A busy machine may keep it waiting for a core, so a short quiet period gives it many chances."""
    report = run("compact", "time.sleep(0.01) for _ in range(360_000)", "--settle-limit", "3s")
    assert report["problems"] == []


run_tests(globals())
