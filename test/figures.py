#!/usr/bin/env python3
"""Checks the figures against workloads whose writes are known, on the real kernel."""
import os
import tempfile

from engine import MIB
from harness import OWN, add, mailbox, measure, run_tests, skip_without_storage_counts, write_calls


def test_foreground_and_cleanup_of_batches_that_settle():
    told = mailbox()
    report = measure("""
        append("setup", 5000)
        stored = []
        for number in (1, 2):
            say(f"begin batch {number}")
            before = counters()["to_storage"]
            append("log", number * MIB)
            worker(f"compact-{number}", lambda: append("table", 2 * MIB)).wait()
            say("end 1000")
            append("manifest", 8192)
            say("settle")
            stored.append(counters()["to_storage"] - before)
        exit_telling(stored)
    """, "--cleanup", "compact*")
    stored = told()
    for number, batch in enumerate(report["batches"], 1):
        assert batch["name"] == f"batch {number}" and not batch["shares_cleanup"]
        assert write_calls(batch) == {
            ("foreground", "main"): number * MIB,
            ("cleanup", "compact"): 2 * MIB,
            ("cleanup", "main"): 8192,
        }, batch
        assert batch["factor"]["gross"] == stored[number - 1] / 1000
    assert report["factor"]["gross"] == sum(stored) / 2000 and report["shared"] == []


def test_cleanup_that_overlaps_batches_is_shared():
    report = measure("""
        say("begin a")
        worker("compact", lambda: append("table", MIB)).wait()
        say("end 10")
        say("begin b")
        worker("compact", lambda: append("table", MIB)).wait()
        say("end 30")
        say("settle")
    """, "--cleanup", "compact", "--quiet", "1s")
    [shared] = report["shared"]
    assert (shared["first_batch"], shared["last_batch"], shared["useful_bytes"]) == (1, 2, 40)
    assert write_calls(shared) == {("cleanup", "compact"): 2 * MIB}
    assert [(each["roles"], each["shares_cleanup"]) for each in report["batches"]] == [([], True)] * 2


def test_printing_a_page_between_batches_makes_the_next_cleanup_shared():
    def run(printed):
        return measure(f"""
            batch("a")
            say("settle")
            os.write(1, b"\\n" * {printed})
            batch("b")
            worker("compact", lambda: write_new(MIB)).wait()
            say("settle")
        """, "--cleanup", "compact", "--quiet", "1s")

    [shared] = run(4096)["shared"]
    assert (shared["first_batch"], shared["last_batch"]) == (1, 2)
    assert write_calls(shared) == {("cleanup", "compact"): MIB, ("cleanup", "main"): 4096}, shared
    report = run(4095)
    assert write_calls(report["batches"][1]) == {**OWN, ("cleanup", "compact"): MIB}, report
    assert report["shared"] == []


def test_slow_cleanup_is_waited_for():
    report = measure("""
        def compact():
            for _ in range(20):
                time.sleep(0.1)
                append("table", 4096)
        say("begin a")
        say("end 1")
        worker("compact", compact)
        say("settle")
    """, "--cleanup", "compact", "--quiet", "1s")
    assert write_calls(report["batches"][0]) == {("cleanup", "compact"): 20 * 4096}


def test_cleanup_that_never_settles():
    report = measure("""
        def compact():
            while True:
                append("table", 10)
                time.sleep(0.01)
        say("begin a")
        worker("compact", compact)
        say("end 1")
        say("settle")
    """, "--cleanup", "compact", "--quiet", "1s", "--settle-limit", "2s", exit_code=1)
    assert report["problems"] == ["cleanup didn't settle within 2s"]


def test_the_three_counters_differ():
    told = mailbox()
    report = measure("""
        for name, work in [
            ("rewritten", lambda: [os.pwrite(page, b"x" * 4096, 0) for _ in range(100)]),
            ("deleted", lambda: (append("scratch", MIB), os.remove("scratch"))),
        ]:
            page = os.open("page", os.O_CREAT | os.O_WRONLY)
            say(f"begin {name}")
            before = counters()
            work()
            moved = {key: value - before[key] for key, value in counters().items()}
            say("end 4096")
        exit_telling(moved)
    """)
    rewritten, deleted = report["batches"]
    assert rewritten["written"]["write_calls"] == 409600 > rewritten["written"]["to_storage"]
    assert deleted["written"] == told()
    assert deleted["factor"]["gross"] - deleted["factor"]["net"] == deleted["written"]["canceled"] / 4096


def test_a_thread_that_exits_between_samples_is_unassigned():
    report = measure("""
        say("begin a")
        brief = worker("brief", lambda: append("table", MIB), stays=False)
        brief.thread.join()
        while len(os.listdir("/proc/self/task")) > 1:
            pass
        say("end 1")
    """, "--interval", "2s")
    assert write_calls(report["batches"][0]) == {("unknown", None): MIB}


def test_a_batch_keeps_an_exited_threads_writes_while_cleanup_is_busy():
    """The cleanup's few writes land in the middle of the sample at `end`, which idle threads slow."""
    report = measure("""
        go, done = threading.Semaphore(0), threading.Semaphore(0)
        def compact():
            while go.acquire():
                for _ in range(4):
                    time.sleep(0.0003)
                    append("/dev/null", 9000)
                done.release()
        for _ in range(50):
            worker("idle", lambda: None)
        worker("compact", compact)
        for _ in range(20):
            say("begin a")
            worker("brief", lambda: append("/dev/null", 5000), stays=False).thread.join()
            time.sleep(0.002)
            go.release()
            say("end 1")
            done.acquire()
        say("settle")
    """, "--cleanup", "compact")
    own = [
        add([line for line in batch["roles"] if line["work"] != "cleanup"], "write_calls")
        for batch in report["batches"]
    ]
    assert own == [5000] * 20 and report["cautions"] == [], (own, report["cautions"])


def test_the_total_is_exact_while_threads_come_and_go():
    told = mailbox()
    report = measure("""
        def churn():
            for _ in range(300):
                worker("brief", lambda: append("table", 1000), stays=False).wait()
        say("begin first")
        busy = [worker(f"pool{n}", churn) for n in range(4)]
        busy += [worker(f"log{n}", lambda: [append("log", 100) for _ in range(9000)]) for n in range(4)]
        while not all(each.is_set() for each in busy):
            say("end 1")
            say("begin next")
        say("end 1")
        append("last words", 123)
        exit_telling(counters())
    """, "--interval", "1ms")
    assert report["process_total"] == told()
    loggers = [line for line in report["threads"] if line["role"] == "log"]
    assert [line["written"]["write_calls"] for line in loggers] == [900_000] * 4
    brief = [line for line in report["threads"] if line["role"] == "brief"]
    assert add(brief, "write_calls") <= 1_200_000


def test_a_file_system_without_storage_counts():
    with tempfile.TemporaryDirectory(dir="/dev/shm") as data:
        source = f"""
            say("begin a")
            append("{data}/table", MIB)
            append("a log that is on the disk", 100)
            say("end 1000")
        """
        report = measure(source, data=data)
        assert os.listdir(data) == ["table"]
    assert report["measured"]["write_calls"] == MIB + 100 and report["measured"]["to_storage"] > 0
    assert report["factor"] is None and report["batches"][0]["factor"] is None


def test_files_that_are_linked_to_such_a_file_system():
    with tempfile.TemporaryDirectory(dir="/dev/shm") as elsewhere:
        os.symlink(elsewhere, "tables")
        report = measure("""
            append("a log of the startup", 100)
            os.stat("tables")  # The link's first use sets its access time, which can dirty a page.
            say("begin a")
            append("tables/table", MIB)
            say("end 1000")
        """)
    assert report["measured"]["write_calls"] == MIB and report["outside"]["to_storage"] > 0
    assert report["factor"] is None and report["batches"][0]["factor"] is None, report["factor"]


skip_without_storage_counts()
run_tests(globals())
