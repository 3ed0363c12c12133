#!/usr/bin/env python3
"""Measures engines of several processes with --children, on the real kernel."""
import os
import signal

from engine import MIB, is_running
from harness import OWN, mailbox, measure, measure_family, run_tests, running, write_calls

WAL = {**OWN, ("foreground", "wal"): 65536}


def check(report, batches, total, cautions=()):
    assert [write_calls(each) for each in report["batches"]] == batches, report
    assert report["process_total"]["write_calls"] == total, report
    assert report["cautions"] == list(cautions), report


def test_a_childs_writes_are_booked_as_they_happen_and_only_once():
    for start, stop in [
        ("wal = Child('wal')", "wal.finish"),
        ("wal = Child('wal')", "lambda: None"),
        ("wal = Child('wal')", "lambda: wal.finish('os._exit(3)')"),
        ("sh = Child('sh'); wal = Child('wal', sh)", "wal.exit, lambda: sh.finish('os.wait()')"),
    ]:
        report = measure_family(f"""
            {start}
            batch("a", lambda: wal.write(65536))
            say("settle")
            batch("b", {stop})
        """)
        check(report, [WAL, OWN], 73728)


def test_last_writes_are_cleanup_if_a_cleanup_process_left_them():
    source = """
        child = Child("{}")
        batch("a", lambda: child.write(MIB))
        batch("b", lambda: child.finish("write_new(8 * MIB)"))
    """
    options = ("--interval", "2s", "--quiet", "1900ms")
    report = measure_family(source.format("compact"), *options)
    check(report, [OWN, OWN], 8192 + 9 * MIB)
    [shared] = report["shared"]
    assert write_calls(shared) == {("cleanup", "compact"): MIB, ("cleanup", None): 8 * MIB}

    report = measure_family(source.format("worker"), *options)
    batches = [{**OWN, ("foreground", "worker"): MIB}, {**OWN, ("unknown", None): 8 * MIB}]
    assert [write_calls(each) for each in report["batches"]] == batches and not report["shared"]
    if report["has_storage_counts"]:
        [caution] = report["cautions"]
        assert "unknown bytes toward storage may be earlier batches' cleanup" in caution


def test_the_total_is_exact_while_children_come_and_go():
    for work in ("write_and_pause", "lambda: os.waitpid(fork(write_and_pause), 0)"):
        report = measure_family(f"""
            def write_and_pause():
                write_new(65536)
                time.sleep(os.getpid() % 6 / 1000)
            def churn():
                for started in range(508):
                    if started >= 8:
                        os.wait()
                    if started < 500:
                        fork({work})
            batch("a", churn)
        """, "--interval", "1ms")
        [batch] = report["batches"]
        assert batch["written"]["write_calls"] == report["process_total"]["write_calls"] == 32_772_096
        assert write_calls(batch)["foreground", "main"] == 4096 and report["cautions"] == [], report


def test_the_total_is_the_first_processs_while_batches_and_waits_overlap():
    told = mailbox()
    report = measure("""
        def write():
            for _ in range(os.getpid() % 20):
                append("table", 1000)
                time.sleep(0.0001)
        def churn():
            for _ in range(150):
                os.waitpid(fork(lambda: (fork(write), write(), os.wait())), 0)
        say("begin first")
        for _ in range(3):
            fork(churn)
        log = Child("log")
        log.send("for _ in range(9000): append('log', 100)")
        for _ in range(3):
            while os.waitpid(-1, os.WNOHANG)[0] == 0:
                say("end 1")
                say("begin next")
        log.channel.recv(16)
        say("end 1")
        log.finish()
        exit_telling(counters())
    """, "--children", "--interval", "1ms")
    assert report["process_total"] == told()
    [log] = [line for line in report["threads"] if line["role"] == "log"]
    assert log["written"]["write_calls"] == 900_000


def test_an_orphan_stays_in_the_engine_and_is_left_running():
    report = measure_family("""
        starter = Child("starter")
        wal = Child("wal", starter)
        batch("a", starter.finish)
        batch("b", lambda: wal.write(65536))
        wal.send("time.sleep(60)")
    """)
    [wal] = [line["thread"]["id"] for line in report["threads"] if line["role"] == "wal"]
    assert is_running(wal)
    os.kill(wal, signal.SIGKILL)
    check(report, [OWN, WAL], 73728)


def missing(count):
    processes, them = ("process", "it") if count == 1 else ("processes", "them")
    return [
        f"the last writes of {count} {processes} may be missing,"
        f" since nothing in the engine waited for {them}"
    ]


def test_an_ignored_child_keeps_what_was_sampled():
    """That's so even if other unassigned bytes turn up just as it exits."""
    for before_b, in_b in [("wal.exit()", ""), ("", "wal.exit")]:
        report = measure_family(f"""
            import signal
            def write_unseen():
                worker("brief", lambda: write_new(131072), stays=False).thread.join()
                while len(os.listdir("/proc/self/task")) > 2:
                    pass
            signal.signal(signal.SIGCHLD, signal.SIG_IGN)
            wal = Child("wal")
            batch("a", lambda: wal.write(65536))
            {before_b}
            say("settle")
            batch("b", write_unseen, {in_b})
        """, "--interval", "1s", "--quiet", "900ms")
        check(report, [WAL, {**OWN, ("unknown", None): 131072}], 204800, missing(1))


def test_one_caution_counts_the_orphans_and_the_children_that_were_never_waited_for():
    report = measure_family("""
        starter, forgotten = Child("starter"), Child("forgotten")
        wal, idle = Child("wal", starter), Child("idle", starter)
        batch("a", lambda: wal.write(65536), starter.finish)
        batch("b", wal.exit, idle.exit, forgotten.exit)
    """)
    check(report, [WAL, OWN], 73728, missing(3))


def test_what_a_servers_child_wrote_before_the_run_is_left_out():
    with running("wal = Child('wal'); wal.write(MIB)") as pid:
        report = measure("""
            batch("a", lambda: tell("wal.write(65536)"))
            tell("wal.finish()")
            say("settle")
        """, "--children", "--pid", pid)
    check(report, [{("foreground", "wal"): 65536}], 65536)


def test_a_childs_cleanup_is_waited_for():
    report = measure_family("""
        child = Child("compact")
        batch("a")
        child.send("for _ in range(15): time.sleep(0.1); write_new(4096)")
    """, "--quiet", "1s")
    check(report, [{**OWN, ("cleanup", "compact"): 15 * 4096}], 16 * 4096)


run_tests(globals())
