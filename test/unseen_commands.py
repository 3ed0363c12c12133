#!/usr/bin/env python3
"""Runs a process that has exited, and so has no command line, by the first sample that finds it."""
import os

from engine import MIB
from harness import OWN, measure, run_tests, skip, write_calls


def run_short_dd(*options):
    """In the second batch, `dd` starts and exits between two samples. It's waited for later."""
    report = measure("""
        import subprocess
        batch("a")
        say("begin b")
        write_new(4096)
        dd = subprocess.Popen(["dd", "if=/dev/zero", "of=c", "bs=1M", "count=1", "status=none"])
        os.waitid(os.P_PID, dd.pid, os.WEXITED | os.WNOWAIT)
        say("end 4096")
        dd.wait()
        say("settle")
    """, "--children", "--interval", "2s", "--quiet", "1900ms", *options)
    os.remove("c")
    assert report["process_total"]["write_calls"] == 8192 + MIB, report
    assert write_calls(report["batches"][0]) == OWN, report
    return report, report["batches"][1]


def test_a_process_whose_command_line_no_sample_saw():
    report, b = run_short_dd("--cleanup", "cmd:dd *")
    assert write_calls(b) == {**OWN, ("unknown", "dd"): MIB} and report["shared"] == [], report
    if report["has_storage_counts"]:
        stored = b["roles"][-1]["written"]["to_storage"]
        assert report["cautions"][0].startswith(f"{stored:,} unknown bytes toward storage may be earlier")

    report, b = run_short_dd("--cleanup", "cmd:dd *", "--cleanup", "dd")
    [shared] = report["shared"]
    assert (shared["first_batch"], shared["last_batch"]) == (1, 2)
    assert write_calls(b) == OWN and write_calls(shared) == {("cleanup", "dd"): MIB}, report

    for options in [(), ("--cleanup", "compact", "--role", "copy=cmd:dd *")]:
        report, b = run_short_dd(*options)
        assert write_calls(b) == {**OWN, ("foreground", "dd"): MIB}, report


if os.geteuid() != 0:
    skip("only root sees an exited process's threads")
run_tests(globals())
