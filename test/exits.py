#!/usr/bin/env python3
"""Runs two batches, in the second of which a thread writes 8 MiB and exits between two samples."""
import tempfile

from engine import MIB
from harness import OWN, measure, run_tests, skip_without_storage_counts, write_calls


def run(names, settles=False, is_seen=True, options=("--cleanup", "compact*")):
    """The first of the named threads writes, and they all exit, just after the sample at `begin`."""
    folder = tempfile.mkdtemp(dir=".")
    return measure(f"""
        os.chdir("{folder}")
        go = threading.Event()
        def start():
            writer, *others = {names}
            worker(writer, lambda: go.wait() and append("table", 8 * MIB), stays=False)
            for name in others:
                worker(name, go.wait, stays=False)
        worker("compact-idle", lambda: None)
        if {is_seen}:
            start()
        say("begin a")
        append("a", 4096)
        say("end 4096")
        if {settles}:
            say("settle")
        say("begin b")
        append("b", 4096)
        if not {is_seen}:
            start()
        go.set()
        while len(os.listdir("/proc/self/task")) > 2:
            time.sleep(0.001)
        say("end 4096")
        say("settle")
    """, "--interval", "1s", "--quiet", "900ms", *options)


def check_unknown(report):
    """Returns the second batch's unknown bytes toward storage."""
    a, b = report["batches"]
    assert write_calls(a) == OWN and write_calls(b) == {**OWN, ("unknown", None): 8 * MIB}, report
    assert report["shared"] == []
    return b["roles"][-1]["written"]["to_storage"]


def test_a_cleanup_threads_last_writes_are_shared():
    report = run(["compact"])
    batches = [(write_calls(each), each["shares_cleanup"]) for each in report["batches"]]
    assert batches == [(OWN, True)] * 2, batches
    [shared] = report["shared"]
    assert (shared["first_batch"], shared["last_batch"]) == (1, 2)
    assert write_calls(shared) == {("cleanup", None): 8 * MIB}
    assert report["unassigned"]["write_calls"] == 8 * MIB and report["cautions"] == [], report


def test_they_are_the_batchs_own_cleanup_after_a_settle():
    report = run(["compact"], settles=True)
    a, b = report["batches"]
    assert write_calls(a) == OWN and write_calls(b) == {**OWN, ("cleanup", None): 8 * MIB}, report
    assert report["shared"] == [] and report["cautions"] == [], report


def test_bytes_that_may_be_another_threads_are_unknown_and_pointed_out():
    for report in (run(["worker"]), run(["worker", "compact"]), run(["compact"], is_seen=False)):
        assert report["cautions"] == [
            f"{check_unknown(report):,} unknown bytes toward storage may be earlier batches' cleanup,"
            " which hadn't settled. Announce `settle` between batches"
        ], report


def test_there_is_no_caution_after_a_settle_or_without_cleanup_threads():
    for report in (run(["worker"], settles=True), run(["worker"], options=())):
        assert check_unknown(report) >= 8 * MIB and report["cautions"] == [], report


skip_without_storage_counts()
run_tests(globals())
