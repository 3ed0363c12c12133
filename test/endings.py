#!/usr/bin/env python3
"""Makes runs that end with no factor or no report. The program has to say why."""
import os
import signal

from harness import (
    finish_tables, python, run_command, run_tests, skip_without_storage_counts, start, start_until_ready,
)


def test_the_report_cannot_be_written():
    for exit_code in 0, 7:
        workload = python(f"batch('a'); say('settle'); raise SystemExit({exit_code})")
        with open("/dev/full", "w") as full:
            run = run_command(workload, "--quiet", "100ms", stdout=full)
        assert run.returncode == 3 and b"the report was lost" in run.stderr, run


def test_the_data_folder_is_a_plain_file():
    open("plain", "w").close()
    run = run_command(["touch", "started"], data="plain")
    assert (run.returncode, run.stdout) == (2, b"") and b"isn't a folder" in run.stderr, run
    assert not os.path.exists("started")


def test_a_hangup_in_the_second_batch():
    process = start_until_ready("""
        batch("a")
        say("begin b")
        write_new(5000)
        ready()
        time.sleep(60)
    """, output=())
    process.send_signal(signal.SIGHUP)
    top, [a, in_a, b, in_b, _] = finish_tables(process, -signal.SIGHUP)
    assert top.splitlines()[:3] == [
        "Factor: unavailable, since a batch never ended.",
        "Incomplete: the run was interrupted.",
        "Incomplete: the last batch never ended.",
    ], top
    assert a[0] == "1 a" and float(a[5]) > 0 and in_a[:3] == ["foreground", "main", "4,096"], (a, in_a)
    assert b[0] == "2 b" and b[5:] == ["unavailable"] and in_b[:3] == ["foreground", "main", "5,000"], (b, in_b)


def test_there_are_no_useful_bytes():
    top, _ = finish_tables(start("say('begin a'); write_new(4096); say('end 0'); say('settle')", output=()))
    assert top == "Factor: unavailable, since there were no useful bytes.", top


# Under nohup, a script inherits an ignored SIGHUP.
signal.signal(signal.SIGHUP, signal.SIG_DFL)
skip_without_storage_counts()
run_tests(globals())
