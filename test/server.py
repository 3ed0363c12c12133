#!/usr/bin/env python3
"""Measures an engine that's in a process of its own, with --pid."""
import os

from engine import MIB
from harness import OWN, finish, measure, run_command, run_tests, running, start, write_calls

# It has written a lot before it's measured. After a request, it cleans up slowly.
SERVER = """
    def compact():
        for _ in range(10):
            time.sleep(0.05)
            append("table", MIB)
    append("history", 3 * MIB)
"""

CLIENT = """
    say("begin request")
    tell("append('log', 5000); worker('compact', compact)")
    append("the client's own file", MIB)
    say("end 100")
"""


def test_its_cleanup_is_waited_for_after_the_workload_exits():
    with running(SERVER) as pid:
        report = measure(CLIENT, "--pid", pid, "--cleanup", "compact", "--quiet", "1s")
    [batch] = report["batches"]
    assert write_calls(batch) == {("foreground", "main"): 5000, ("cleanup", "compact"): 10 * MIB}
    assert report["measured"]["write_calls"] == 5000 + 10 * MIB
    assert report["outside"]["to_storage"] == 0


def test_a_wait_that_runs_out_after_the_workload_exits_does_not_ask_for_a_settle():
    with running() as pid:
        report = measure("""
            say("begin a")
            tell("write_new(4096); worker('compact', lambda: compute(3600))")
            say("end 4096")
        """, "--pid", pid, "--cleanup", "compact", "--quiet", "1s", "--settle-limit", "2s", exit_code=1)
    assert write_calls(report["batches"][0]) == OWN, report
    assert report["problems"] == ["cleanup didn't settle within 2s"] and report["cautions"] == [], report


def test_an_engine_that_dies_has_not_settled():
    with running(SERVER) as pid:
        report = measure(CLIENT + f"    os.kill({pid}, 9)", "--pid", pid, "--quiet", "1s", exit_code=1)
    assert report["problems"] == ["the engine exited, so its last writes may be missing"], report


def test_a_process_that_is_not_there():
    process = start("pass", "--pid", 1 << 30)
    assert process.communicate()[0] == b"" and process.returncode == 2


def thread_ids(pid):
    return sorted(map(int, os.listdir(f"/proc/{pid}/task")))


def check_refused(thread, pid, *options):
    run = run_command(["touch", "started"], "--pid", thread, *options, text=True)
    assert (run.returncode, run.stdout) == (2, "") and f"--pid {pid}\n" in run.stderr, run
    assert not os.path.exists("started")


CHILD_WRITES = """
    say("begin a")
    tell("os.waitpid(fork(lambda: (write_new(MIB), time.sleep(0.3))), 0)")
    say("end 1048576")
    say("settle")
"""


def test_a_threads_id_is_refused():
    with running("worker('idle', lambda: None).wait()") as pid:
        [thread] = set(thread_ids(pid)) - {pid}
        check_refused(thread, pid, "--children")
        check_refused(thread, pid)
        report = measure(CHILD_WRITES, "--children", "--pid", pid)
        assert report["process_total"]["write_calls"] == MIB


def test_every_id_in_a_family_is_either_refused_or_measured_exactly():
    """The server is the child of a process with threads. One of its own has a misleading name."""
    source = """
        worker("idle", lambda: None).wait()
        if child := os.fork():
            os.waitpid(child, 0)
        worker("\\nTgid:\\t1", lambda: None).wait()
        worker("main", lambda: None).wait()
    """
    with running(source) as parent:
        with open(f"/proc/{parent}/task/{parent}/children") as children:
            child = int(children.read())
        try:
            for pid in child, parent:
                for thread in thread_ids(pid):
                    for flags in ["--children"], []:
                        run = start(CHILD_WRITES, "--pid", thread, *flags)
                        if run.wait() == 2:
                            assert thread != pid
                            check_refused(thread, pid, *flags)
                        else:
                            total = finish(run)["process_total"]["write_calls"]
                            assert total == (MIB if flags or pid == child else 0), total
                            assert thread == pid
        finally:
            os.kill(child, 9)


run_tests(globals())
