"""Runs the built program on workloads that are written in Python, with engine.py."""
import contextlib
import json
import os
import re
import socket
import subprocess
import sys
import tempfile
import textwrap
import time

import engine

ENVIRONMENT = dict(
    os.environ,
    PYTHONPATH=os.path.dirname(os.path.abspath(__file__)),
    PYTHONDONTWRITEBYTECODE="1",
)


# The write calls of a `batch` that has no other steps.
OWN = {("foreground", "main"): 4096}


def python(source):
    return [sys.executable, "-c", "from engine import *\n" + textwrap.dedent(source)]


def launch(workload, *options, data=".", **settings):
    """Starts the program on any command. The settings are Popen's."""
    command = [os.environ["PROGRAM"], "--data", data, *map(str, options), *workload]
    return subprocess.Popen(command, **{"stdout": subprocess.PIPE, "env": ENVIRONMENT, **settings})


def run_command(workload, *options, timeout=120, **settings):
    """Returns how the program ended, and what it printed."""
    with launch(workload, *options, **{"stderr": subprocess.PIPE, **settings}) as process:
        try:
            printed = process.communicate(timeout=timeout)
        finally:
            process.kill()
    return subprocess.CompletedProcess(process.args, process.returncode, *printed)


def start(source, *options, output=("--json",), **settings):
    return launch(python(source), *output, "--quiet", "100ms", *options, **settings)


def wait_until(condition, seconds=100):
    deadline = time.monotonic() + seconds
    while not condition():
        assert time.monotonic() < deadline
        time.sleep(0.01)


def start_until_ready(source, *options, **settings):
    """Returns once the workload has called `ready`."""
    process = start(source, *options, **settings)
    wait_until(lambda: os.path.islink("ready") or process.poll() is not None)
    assert os.path.islink("ready"), process.returncode
    return process


def finish(process, exit_code=0):
    """Returns the report, once it has been seen to add up in every way."""
    report = json.loads(process.communicate(timeout=120)[0])
    assert process.returncode == exit_code, (process.returncode, report["problems"])
    sections = report["names" if "--by-name" in process.args else "batches"] + report["shared"]
    for counter, total in report["process_total"].items():
        assert total == add(report["threads"], counter) + report["unassigned"][counter]
        assert total == add(sections, counter) + report["outside"][counter]
        assert total == add(report["roles"], counter)
        assert total == report["measured"][counter] + report["outside"][counter]
        for section in sections:
            assert section["written"][counter] == add(section["roles"], counter)
    return report


def finish_tables(process, exit_code=0):
    """Returns the lines above the first table, and the cells of each of its rows that aren't blank."""
    top, table, *_ = process.communicate(timeout=120)[0].decode().split("\n\n")
    assert process.returncode == exit_code, top
    return top, [re.split("  +", row.strip()) for row in table.splitlines()[1:]]


def measure(source, *options, data=".", exit_code=0):
    return finish(start(source, *options, data=data), exit_code)


def measure_family(source, *options):
    """Measures with --children. The first process has an idle cleanup thread, and ends by settling."""
    source = f'worker("compact-idle", lambda: None).wait()\n{textwrap.dedent(source)}\nsay("settle")'
    return measure(source, "--children", "--cleanup", "compact*", *options)


@contextlib.contextmanager
def running(source="pass"):
    """Gives the id of a server that has run this. In a workload, `tell` has it run more."""
    source = f"""{textwrap.dedent(source)}
requests = socket.socket(socket.AF_UNIX)
requests.bind("requests")
requests.listen()
requests.settimeout(60)
print(flush=True)
while client := requests.accept()[0]:
    exec(client.recv(4096))
    client.shutdown(socket.SHUT_WR)  # A child that the statement started has it open too.
    client.close()
"""
    with subprocess.Popen(python(source), stdout=subprocess.PIPE, env=ENVIRONMENT) as server:
        try:
            server.stdout.readline()
            yield server.pid
        finally:
            server.kill()
    os.remove("requests")


def add(lines, counter):
    return sum(line["written"][counter] for line in lines)


def write_calls(section):
    return {(line["work"], line["role"]): line["written"]["write_calls"] for line in section["roles"]}


def mailbox():
    """Returns a function that gives the value that the workload passed to exit_telling."""
    receiver = socket.socket(socket.AF_UNIX, socket.SOCK_DGRAM)
    receiver.bind(engine.mailbox_address())
    return lambda: json.loads(receiver.recv(1 << 16))


def skip(reason):
    """Ends the script, which `stet test` then lists as skipped."""
    with open(os.environ["SKIP_FILE"], "w") as file:
        file.write(reason)
    sys.exit(0)


def skip_without_storage_counts():
    before = engine.counters()["to_storage"]
    engine.append("probe", 4096)
    if engine.counters()["to_storage"] == before:
        skip("this folder's file system supplies no storage counts")


def run_tests(names):
    """Runs each test in a folder of its own."""
    top = os.getcwd()
    for name, test in list(names.items()):
        if name.startswith("test_"):
            print(name, flush=True)
            os.chdir(tempfile.mkdtemp(dir=top))
            test()
