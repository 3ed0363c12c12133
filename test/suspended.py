#!/usr/bin/env python3
"""Runs workloads that get suspended. The program has to say so, and go on waiting."""
import os
import pty
import select
import signal
import subprocess
import time

from harness import ENVIRONMENT, finish, python, run_tests

NOTICE = (
    b"bytes-asked: the workload is suspended, and the run is waiting for it."
    b" A workload can't use the terminal, even to ask for a password\n"
)


def start(source, *options, **settings):
    command = [os.environ["PROGRAM"], "--json", "--data", ".", "--quiet", "100ms", *options, *python(source)]
    return subprocess.Popen(command, stdout=subprocess.PIPE, stderr=subprocess.PIPE, env=ENVIRONMENT, **settings)


def test_one_that_reads_the_terminal():
    keyboard, terminal = pty.openpty()
    process = start(
        "os.symlink('now', 'ready'); open('/dev/tty').readline()",
        stdin=terminal,
        start_new_session=True,
        preexec_fn=lambda: os.close(os.open(os.ttyname(terminal), os.O_RDWR)),
    )
    try:
        while not os.path.islink("ready"):
            assert process.poll() is None
            time.sleep(0.01)
        assert select.select([process.stderr], [], [], 3)[0], "nothing was said"
        assert os.read(process.stderr.fileno(), 4096) == NOTICE
        assert not select.select([process.stderr], [], [], 1.5)[0]
    finally:
        os.write(keyboard, b"\x03")  # Ctrl-C
        report = finish(process, -signal.SIGINT)
    assert report["problems"] == ["the run was interrupted", "no batch was announced"]


# A script that's started in the background inherits an ignored SIGINT.
signal.signal(signal.SIGINT, signal.default_int_handler)
run_tests(globals())
