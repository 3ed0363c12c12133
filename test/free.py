#!/usr/bin/env python3
"""Runs two batches, of which one may send nothing toward storage and so look free."""
import tempfile

from engine import MIB
from harness import measure, run_tests, skip_without_storage_counts, write_calls


def caution(first):
    return (
        f"1 batch sent nothing toward storage (first: `{first}`), and may have rewritten dirty pages"
        " or still be in memory. Flush and sync before `settle`"
    )


def overwrite(useful_bytes, data="."):
    return measure(f"""
        worker("compact-idle", lambda: None)
        page = os.open("{data}/page", os.O_CREAT | os.O_WRONLY)
        for name, useful_bytes in ("a", 4096), ("b", {useful_bytes}):
            say(f"begin {{name}}")
            os.pwrite(page, b"x" * 4096, 0)
            say(f"end {{useful_bytes}}")
            say("settle")
    """, "--cleanup", "compact*", data=data)


def flush_late(settles):
    return measure(f"""
        worker("compact-idle", lambda: None)
        say("begin a")
        say("end 4096")
        if {settles}:
            say("settle")
        say("begin b")
        worker("compact", lambda: append("table", MIB)).wait()
        say("end 4096")
        say("settle")
    """, "--cleanup", "compact*", "--quiet", "1s")


def test_a_batch_that_overwrites_a_dirty_page_is_pointed_out():
    report = overwrite(4096)
    assert report["batches"][1]["factor"]["gross"] == 0, report
    assert report["cautions"] == [caution("2 b")], report["cautions"]


def test_not_if_it_has_no_useful_bytes():
    report = overwrite(0)
    assert report["batches"][1]["factor"] is None and report["cautions"] == [], report


def test_nor_if_there_are_no_storage_counts():
    with tempfile.TemporaryDirectory(dir="/dev/shm") as data:
        report = overwrite(4096, data)
    assert report["batches"][1]["factor"] is None and report["cautions"] == [], report


def test_a_batch_whose_flush_a_later_one_pays_for_is_pointed_out():
    report = flush_late(settles=True)
    assert write_calls(report["batches"][1]) == {("cleanup", "compact"): MIB}
    assert report["cautions"] == [caution("1 a")], report["cautions"]


def test_not_if_they_share_the_flush():
    report = flush_late(settles=False)
    [shared] = report["shared"]
    assert (shared["first_batch"], shared["last_batch"]) == (1, 2)
    assert write_calls(shared) == {("cleanup", "compact"): MIB} and report["cautions"] == [], report


skip_without_storage_counts()
run_tests(globals())
