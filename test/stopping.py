#!/usr/bin/env python3
"""Stops workloads of each shape, for each reason. All get the same time to shut down, and no more."""
import itertools
import os
import signal
import tempfile
import time

from engine import is_running
from harness import python, run_command, run_tests, wait_until

WRAPPERS = {
    "none": [],
    "a shell": ["sh", "-c", '"$@"; true', "sh"],
    "a shell that redirects": ["sh", "-c", '"$@" >> printed 2>&1; true', "sh"],
}


def stop(wrapper, reason, shutdown):
    """Returns all that the workload printed, once it's known to have gone."""
    os.chdir(tempfile.mkdtemp(dir="."))
    workload = WRAPPERS[wrapper] + python(f"""
        import signal
        signal.pthread_sigmask(signal.SIG_BLOCK, [signal.SIGTERM])
        say("begin a")
        ready()
        if {reason == "a bad line"}:
            os.write(3, b"bad\\n")
        else:
            os.kill(os.getsid(0), signal.SIGTERM)  # The program leads the session.
        signal.sigwait([signal.SIGTERM])
        {shutdown}
    """)
    with open("printed", "ab") as printed:
        run = run_command(workload, "--quiet", "10ms", stderr=printed, start_new_session=True, timeout=25)
    assert run.returncode == (1 if reason == "a bad line" else -signal.SIGTERM)
    assert b"Incomplete" in run.stdout
    wait_until(lambda: not is_running(os.readlink("ready")), seconds=10)
    with open("printed", "rb") as printed:
        return printed.read()


def test_a_shutdown_finishes_and_all_that_it_prints_is_passed_on():
    for case in itertools.product(WRAPPERS, ["a bad line", "a signal"], [10, 300_000]):
        wrapper, reason, size = case
        printed = stop(wrapper, reason, f"time.sleep(0.2); print('x' * {size})")
        assert printed == b"x" * size + b"\n", (case, len(printed))


def test_one_that_goes_on_is_killed_after_five_seconds():
    for wrapper in ["none", "a shell"]:
        started = time.monotonic()
        stop(wrapper, "a signal", "time.sleep(60)")
        assert time.monotonic() - started >= 5, wrapper


def test_a_suspended_workload_shuts_down_too():
    script = 'trap "echo shut down; exit" TERM; (sleep 0.2; echo bad >&3) & kill -STOP $$; sleep 60'
    run = run_command(["sh", "-c", script])
    assert run.returncode == 1 and run.stderr == b"shut down\n", run.stderr


run_tests(globals())
