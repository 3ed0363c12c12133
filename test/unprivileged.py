#!/usr/bin/env python3
"""Runs the program with as little of /proc as an ordinary user sees.

Linux refuses such a user the counters of a process that's exiting. Root is refused them too if it
has no capabilities and the process has asked to be hidden. So under root, this gives up the
capabilities of all that it starts, and its workloads hide as they exit. It never changes user.
"""
import ctypes
import os
import signal
import subprocess
import tempfile
import time

from engine import MIB
from harness import (
    ENVIRONMENT, OWN, finish, mailbox, measure, measure_family, python, run_command, run_tests, running,
    skip, start, start_until_ready, write_calls,
)

HERE = os.path.dirname(os.path.abspath(__file__))


def test_the_other_scripts_pass():
    environment = dict(ENVIRONMENT, HIDE_AT_EXIT="1")
    scripts = {
        name: subprocess.Popen([f"{HERE}/{name}"], cwd=tempfile.mkdtemp(dir="."), env=environment)
        for name in ("figures.py", "server.py", "signals.py", "run.sh")
    }
    failed = [name for name, script in scripts.items() if script.wait() != 0]
    assert not failed, failed


def test_the_last_writes_are_unassigned_and_the_total_is_exact():
    told = mailbox()
    report = measure("""
        say("begin a")
        append("log", 5000)
        say("end 1")
        say("settle")
        final = os.open("/proc/self/io", os.O_RDONLY)
        hide()
        append("checkpoint", MIB)
        time.sleep(0.5)  # A large process is slow to exit.
        exit_telling(counters(final))
    """)
    assert report["process_total"] == told()
    assert write_calls(report["batches"][0]) == {("foreground", "main"): 5000, ("cleanup", None): MIB}


def test_a_batch_keeps_its_writes_if_the_workload_exits_as_it_ends():
    report = measure("""
        say("begin a")
        say("end 1")
        say("begin b")
        hide()
        append("log", 5000)
        socket.socket(fileno=3).sendall(b"end 1\\n")
        os._exit(0)
    """, "--quiet", "1s", "--interval", "2s")
    assert write_calls(report["batches"][1]) == {("unknown", None): 5000}, report
    assert report["shared"] == []


def test_the_last_write_calls_are_in_the_allowance():
    for options in [(), ("--children",)]:
        report = measure("""
            append("f", 4096)
            batch("a")
            say("settle")
            hide()
            file = os.open("f", os.O_WRONLY)
            for _ in range(1000):
                os.pwrite(file, b"y", 0)
                os.fdatasync(file)
        """, *options)
        assert report["unassigned"]["write_calls"] == 1000 and report["cautions"] == [], report


def test_a_workload_that_is_killed_in_a_batch():
    report = measure("""
        say("begin a")
        hide()
        append("log", 5000)
        os.kill(os.getpid(), 9)
    """, exit_code=1)
    assert report["problems"] == ["the workload was killed by signal 9", "the last batch never ended"]
    assert write_calls(report["batches"][0]) == {("unknown", None): 5000}


def test_counters_that_are_only_hidden_for_a_moment():
    """An ordinary user meets that when one of several threads calls exec."""
    report = measure("""
        say("begin a")
        hide()
        append("log", 5000)
        time.sleep(0.5)
        hide(False)
        say("end 1")
    """)
    assert write_calls(report["batches"][0]) == {("foreground", "main"): 5000}


def test_an_interruption_while_the_counters_are_hidden():
    deadline = time.monotonic() + 20
    process = start_until_ready("""
        say("begin a")
        hide()
        ready()
        time.sleep(60)
    """)
    time.sleep(0.3)
    process.send_signal(signal.SIGTERM)
    assert finish(process, -signal.SIGTERM)["problems"][0] == "the run was interrupted"
    assert time.monotonic() < deadline


def test_a_suspension_is_pointed_out_while_the_counters_are_hidden():
    """So it is with a setuid program such as sudo, when that asks for a password."""
    source = python("""
        say("begin a")
        hide()
        time.sleep(0.3)
        fork(lambda: (time.sleep(3), os.kill(os.getppid(), 18)))  # SIGCONT
        os.kill(os.getpid(), 19)  # SIGSTOP
        hide(False)
        say("end 1")
    """)
    run = run_command(source)
    assert run.returncode == 0 and run.stderr.count(b"the workload is suspended") == 1, run


def test_a_server_that_may_not_be_read():
    with running("hide()") as pid:
        process = start("pass", "--pid", pid)
        assert process.communicate()[0] == b"" and process.returncode == 2


HIDDEN = (
    "a descendant's counters were hidden from this user, so it only counts once it has been waited for"
)


def test_a_descendants_last_writes_go_by_its_threads_however_late_it_is_waited_for():
    for name, work in [("compact", "cleanup"), ("worker", "unknown")]:
        report = measure_family(f"""
            child = Child("{name}")
            child.write(5000)
            batch("a", lambda: child.exit("hide(); write_new(MIB)"))
            say("settle")
            batch("b", child.wait)
        """, "--interval", "1s", "--quiet", "900ms")
        assert write_calls(report["batches"][1]) == {**OWN, (work, None): MIB}, report
        assert report["process_total"]["write_calls"] == 8192 + 5000 + MIB
        assert report["cautions"] == [], report


def test_a_hidden_descendant_counts_once_it_is_waited_for():
    """Its own child can be seen, and so has already been counted."""
    report = measure_family("""
        secret = Child("secret")
        wal = Child("wal", secret)
        batch("a", lambda: secret.write(5000))
        secret.run("hide()")
        batch("b", lambda: secret.write(MIB), lambda: wal.write(65536))
        wal.exit()
        secret.run("os.wait()")
        say("settle")
        batch("c", secret.finish)
    """)
    assert [write_calls(each) for each in report["batches"]] == [
        {**OWN, ("foreground", "secret"): 5000},
        {**OWN, ("foreground", "wal"): 65536},
        {**OWN, ("unknown", None): MIB},
    ], report
    assert report["cautions"] == [HIDDEN], report


def test_a_descendant_that_is_hidden_within_a_batch_is_pointed_out_if_it_stays_so():
    for then, cautions in [("pass", [HIDDEN]), ("hide(False); time.sleep(0.5)", [])]:
        report = measure_family(f"""
            child = Child("secret")
            batch("a", lambda: child.finish("hide(); write_new(MIB); time.sleep(0.5); {then}"))
        """)
        assert report["measured"]["write_calls"] == 4096 + MIB
        assert report["cautions"] == cautions, report


def test_the_first_process_may_wait_for_a_child_as_it_exits():
    told = mailbox()
    report = measure("""
        wal = Child("wal")
        batch("a", lambda: wal.write(65536))
        say("settle")
        final = os.open("/proc/self/io", os.O_RDONLY)
        hide()
        wal.finish("write_new(5000)")
        exit_telling(counters(final))
    """, "--children")
    assert report["process_total"] == told() and report["cautions"] == [], report


def test_what_a_servers_child_wrote_before_the_run_is_left_out_even_if_it_was_hidden():
    left_out = HIDDEN + ", and not at all if they were as the run began"
    for before, during, cautions in [
        ("wal.exit('hide()')", "wal.wait()", []),
        ("wal.run('hide()')", "wal.finish()", [left_out]),
        ("wal.run('hide()')", "wal.run('hide(False)')", [left_out]),
    ]:
        with running(f"wal = Child('wal'); wal.write(MIB); {before}") as pid:
            report = measure(f"""
                batch("a", lambda: tell("write_new(5000); {during}"))
                say("settle")
            """, "--children", "--pid", pid)
        assert write_calls(report["batches"][0]) == {("foreground", "main"): 5000}, report
        assert report["process_total"]["write_calls"] == 5000 and report["cautions"] == cautions


def give_up_capabilities():
    for capability in range(64):
        ctypes.CDLL(None).prctl(24, capability, 0, 0, 0)  # PR_CAPBSET_DROP
    ctypes.CDLL(None).prctl(47, 4, 0, 0, 0)  # PR_CAP_AMBIENT_CLEAR_ALL


def skip_unless_an_exit_can_be_hidden():
    probe = subprocess.run(python("""
        child = os.fork()
        if child == 0:
            hide()
            os._exit(0)
        os.waitid(os.P_PID, child, os.WEXITED | os.WNOWAIT)
        try:
            counters(f"/proc/{child}/io")
            print("seen")
        except PermissionError:
            print("hidden")
    """), env=ENVIRONMENT, stdout=subprocess.PIPE, check=True)
    if probe.stdout != b"hidden\n":
        skip("an exited process can't be hidden from root here, so run this as another user")


give_up_capabilities()
skip_unless_an_exit_can_be_hidden()

# This takes half a minute to be given up on, so it runs beside the tests.
never_seen_again = start('say("begin a"); hide(); say("end 1")')
run_tests(globals())
assert finish(never_seen_again, 1)["problems"] == [
    "the workload's counters can't be read any more",
    "the last batch never ended",
]
