#!/usr/bin/env python3
"""Adds up batches with --by-name, on the real kernel."""
import tempfile
import textwrap

from engine import MIB
from harness import finish_tables, measure, run_tests, skip_without_storage_counts, start, write_calls

OPTIONS = "--cleanup", "compact", "--quiet", "1s"
BY_NAME = "--by-name", *OPTIONS


def workload(source):
    return f"""
worker("compact", lambda: None).wait()
def run(name, size, useful_bytes, cleanup=0):
    say(f"begin {{name}}")
    write_new(size)
    if cleanup:
        compact(cleanup)
    say(f"end {{useful_bytes}}")
def compact(size):
    worker("compact", lambda: write_new(size)).wait()
{textwrap.dedent(source)}
say("settle")
"""


def first_table(source, *options, exit_code=0):
    return finish_tables(start(workload(source), *options, output=()), exit_code)


def figures(report):
    return [
        (each["name"], each["count"], each["useful_bytes"], each["written"]["write_calls"])
        for each in report["names"]
    ]


UPDATES = """
    for _ in range(3):
        run("update", 4096, 100)
    compact(65536)
"""


def test_batches_and_their_checkpoint_make_one_entry():
    _, [*rows, total] = first_table(UPDATES, *BY_NAME)
    assert [row[:3] for row in rows] == [
        ["update (3 batches)", "300", "77,824"],
        ["foreground", "main", "12,288"],
        ["cleanup", "compact", "65,536"],
    ], rows
    assert "+ shared" not in rows[0] and total[:2] == ["process total", "77,824"], rows


def test_without_the_option_the_checkpoint_is_shared():
    report = measure(workload(UPDATES), *OPTIONS)
    [shared] = report["shared"]
    assert [write_calls(each) for each in report["batches"]] == [{("foreground", "main"): 4096}] * 3
    assert (shared["first_batch"], shared["last_batch"]) == (1, 3) and "names" not in report
    assert write_calls(shared) == {("cleanup", "compact"): 65536}


def test_the_json_has_names_in_place_of_batches():
    report = measure(workload(UPDATES), *BY_NAME)
    [update] = report["names"]
    assert figures(report) == [("update", 3, 300, 77824)], report
    assert "batches" not in report and "number" not in update
    assert write_calls(update) == {("foreground", "main"): 12288, ("cleanup", "compact"): 65536}
    assert update["factor"]["gross"] == update["written"]["to_storage"] / 300
    assert update["factor"] == report["factor"]
    assert report["shared"] == [] and not update["shares_cleanup"]


def test_names_match_exactly_and_come_in_the_order_that_they_began():
    report = measure(workload("""
        for each in ("put", 4096, 100, 32768), ("delete", 8192, 50), ("put", 16384, 300, 32768):
            run(*each)
            say("settle")
        run("Put", 4096, 10)
    """), *BY_NAME)
    assert figures(report) == [("put", 2, 400, 86016), ("delete", 1, 50, 8192), ("Put", 1, 10, 4096)]
    assert write_calls(report["names"][0]) == {
        ("foreground", "main"): 20480,
        ("cleanup", "compact"): 65536,
    }
    assert report["process_total"]["write_calls"] == 98304


def test_a_name_loses_the_spaces_around_it_and_only_the_json_has_its_control_characters():
    source = """
        for name in "put", "  put  ", "pu\\x1bt":
            batch(name)
    """
    report = measure(workload(source), *BY_NAME)
    assert figures(report) == [("put", 2, 8192, 8192), ("pu\x1bt", 1, 4096, 4096)], report
    top, [put, _, odd, _, _] = first_table(source, *BY_NAME)
    assert put[:3] == ["put (2 batches)", "8,192", "8,192"], put
    assert odd[0].endswith("t (1 batch)") and odd[1:3] == ["4,096", "4,096"], odd
    assert "\x1b" not in top + odd[0], odd


def test_cleanup_that_overlaps_several_names_stays_shared():
    report = measure(workload("""
        for name in "put", "delete", "put":
            run(name, 4096, 100)
        compact(65536)
    """), *BY_NAME)
    [shared] = report["shared"]
    assert figures(report) == [("put", 2, 200, 8192), ("delete", 1, 100, 4096)], report
    assert [each["shares_cleanup"] for each in report["names"]] == [True, True]
    assert (shared["first_batch"], shared["last_batch"]) == (1, 3)
    assert write_calls(shared) == {("cleanup", "compact"): 65536}


def test_the_factor_comes_from_the_sums():
    report = measure(workload("""
        for useful_bytes in 4096, 1_044_480, 0:
            run("a", MIB, useful_bytes)
    """), *BY_NAME)
    [a] = report["names"]
    assert figures(report) == [("a", 3, MIB, 3 * MIB)], report
    assert 3 <= a["factor"]["gross"] == a["written"]["to_storage"] / MIB < 3.25, a


FLUSHES = """
    for name, useful_bytes in ("flush", 0), ("flush", 0), ("put", 100):
        run(name, 4096, useful_bytes)
"""


def test_a_name_with_no_useful_bytes_has_no_factor():
    report = measure(workload(FLUSHES), *BY_NAME)
    assert figures(report) == [("flush", 2, 0, 8192), ("put", 1, 100, 4096)], report
    assert [each["factor"] is None for each in report["names"]] == [True, False], report


def test_no_name_has_one_without_storage_counts():
    with tempfile.TemporaryDirectory(dir="/dev/shm") as data:
        report = measure(f"os.chdir({data!r})" + workload(FLUSHES), *BY_NAME, data=data)
    assert figures(report) == [("flush", 2, 0, 8192), ("put", 1, 100, 4096)], report
    assert [each["factor"] for each in report["names"]] == [None, None], report


def test_a_batch_that_never_ended_only_leaves_its_own_name_without_a_factor():
    top, [load, _, put, _, _] = first_table("""
        run("load", 4096, 100)
        run("put", 4096, 100)
        say("begin put")
        write_new(4096)
        raise SystemExit
    """, *BY_NAME, exit_code=1)
    assert load[:3] == ["load (1 batch)", "100", "4,096"] and float(load[5]) > 0, load
    assert put[:3] == ["put (2 batches)", "unknown", "8,192"] and put[5:] == ["unavailable"], put
    assert "Incomplete: the last batch never ended." in top, top


def test_many_batches_make_few_rows_and_keep_their_caution():
    top, rows = first_table("""
        for _ in range(10_000):
            say("begin put")
            append("log", 100)
            say("end 100")
            say("begin get")
            say("end 100")
    """, *BY_NAME)
    assert [row[:3] for row in rows[:-1]] == [
        ["put (10,000 batches)", "1,000,000", "1,000,000"],
        ["foreground", "main", "1,000,000"],
        ["get (10,000 batches)", "1,000,000", "0"],
    ], rows
    assert "sent nothing toward storage (first: `2 get`)" in top, top


skip_without_storage_counts()
run_tests(globals())
