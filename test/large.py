#!/usr/bin/env python3
"""Runs with many batches, threads or processes, whose figures have to be as exact as a small run's."""
from harness import measure, run_tests, write_calls


def test_many_batches():
    report = measure("""
        for size in range(1, 20_001):
            say("begin small")
            append("/dev/null", size)
            say(f"end {size}")
    """)
    assert [write_calls(batch) for batch in report["batches"]] == [
        {("foreground", "main"): size} for size in range(1, 20_001)
    ]


def test_many_threads():
    report = measure("""
        say("begin wide")
        for each in [worker(f"pool-{n}", lambda: append("/dev/null", 100)) for n in range(1500)]:
            each.wait()
        say("end 1")
    """, "--role", "writer=pool-*")
    assert write_calls(report["batches"][0]) == {("foreground", "writer"): 150_000}
    assert sum(line["role"] == "writer" for line in report["threads"]) == 1500


def test_many_processes():
    report = measure("""
        say("begin wide")
        children = [Child("backend") for _ in range(500)]
        for child in children:
            child.run("append('/dev/null', 100)")
        say("end 1")
        for child in children:
            child.finish()
        say("settle")
    """, "--children")
    assert write_calls(report["batches"][0]) == {("foreground", "backend"): 50_000}
    assert len(report["threads"]) == 500 and report["cautions"] == [], report["cautions"]


run_tests(globals())
