#!/usr/bin/env python3
"""Tells processes that have one name apart by their command lines."""
from engine import MIB
from harness import OWN, measure, measure_family, run_tests, write_calls

CHECKPOINTER = ("--cleanup", "cmd:db: check*", "--role", "checkpoint=cmd:db: check*")


def test_a_checkpointer_that_computes_between_its_writes():
    for options, cautions in [
        ((), []),
        (("--cleanup", "cmd:nothing"), ["no descendant's command line matched `cmd:nothing`"]),
    ]:
        report = measure_family("""
            child = Child()
            child.run("retitle('db: checkpointer')")
            batch("a")
            batch("b", lambda: child.send("write_new(MIB); compute(3); write_new(MIB)"))
        """, "--quiet", "1s", *CHECKPOINTER, *options)
        assert [write_calls(each) for each in report["batches"]] == [OWN, OWN], report
        [shared] = report["shared"]
        assert (shared["first_batch"], shared["last_batch"]) == (1, 2)
        assert write_calls(shared) == {("cleanup", "checkpoint"): 2 * MIB}, shared
        first, child = sorted(report["threads"], key=lambda line: line["role"] != "main")
        assert first["process_id"] == first["thread"]["id"] and "retitle" in first["command_line"]
        assert child["process_id"] == child["thread"]["id"] != first["process_id"]
        assert child["command_line"] == "db: checkpointer"
        assert report["cautions"] == cautions, report


def test_the_command_line_at_the_sample_counts_for_every_thread_and_outlasts_an_exit():
    report = measure_family("""
        child = Child("db")
        child.run("retitle('db: idle')")
        batch("a", lambda: child.write(5000))
        say("settle")
        child.run("retitle('db: checkpointer')")
        batch("b", lambda: child.run("worker('helper', lambda: write_new(6000)).wait()"))
        say("settle")
        batch("c", lambda: child.exit("write_new(7000)"))
        child.wait()
    """, *CHECKPOINTER)
    a, b, c = [write_calls(each) for each in report["batches"]]
    assert a == {**OWN, ("foreground", "db"): 5000} and b == {**OWN, ("cleanup", "checkpoint"): 6000}

    # Only root sees an exited process's threads.
    assert c in [{**OWN, ("cleanup", role): 7000} for role in ("checkpoint", None)], c
    commands = {line["command_line"] for line in report["threads"] if line["role"] != "main"}
    assert commands == {"db: checkpointer"}, commands
    assert report["cautions"] == [], report


def test_a_pattern_never_matches_the_first_process():
    report = measure_family("batch('a')", "--cleanup", "cmd:*", "--role", "all=cmd:*")
    assert write_calls(report["batches"][0]) == OWN
    assert report["cautions"] == ["no descendant's command line matched `cmd:*`"], report


def test_without_the_option_it_is_a_pattern_for_names():
    report = measure("""
        batch("a", lambda: worker("cmd:gc", lambda: write_new(5000)).wait())
        say("settle")
    """, "--cleanup", "cmd:g*")
    assert write_calls(report["batches"][0]) == {**OWN, ("cleanup", "cmd:gc"): 5000}
    assert report["cautions"] == [], report


run_tests(globals())
