#!/usr/bin/env python3
"""Runs engines for which Linux may count far more toward storage than their write calls explain."""
import random
import subprocess

from engine import MIB
from harness import measure, run_tests, running, skip_without_storage_counts


def check(report, call_count, call_bytes):
    """Returns whether the caution was given, once that's seen to be right for these write calls."""
    stored, allowance = report["measured"]["to_storage"], call_bytes + 8192 * call_count
    caution = (
        f"{stored:,} bytes went toward storage, against an allowance of {allowance:,} for the write"
        " calls, so the factor may be far above what the disk wrote. Linux counts a whole cached"
        " block when any of it changes"
    )
    given = [each for each in report["cautions"] if "the disk wrote" in each]
    assert given == ([caution] if stored - allowance > MIB else []), (caution, report["cautions"])
    assert report["factor"]["gross"] == stored / report["useful_bytes"]
    return bool(given)


def make_file(block_bytes):
    sizes = [f"bs={block_bytes}", f"count={64 * MIB // block_bytes}"]
    subprocess.run(["rm", "-f", "f"], check=True)
    subprocess.run(["dd", "if=/dev/zero", "of=f", *sizes, "conv=fsync", "status=none"], check=True)


def one_batch(work, useful_bytes, *options, setup="pass"):
    source = f"{setup}\nsay('begin a')\n{work}\nsay('end {useful_bytes}')\nsay('settle')"
    return measure(source, *options)


def test_small_updates_to_a_file_that_was_written_in_large_pieces():
    """Whether Linux counts a MiB for each depends on its version, and on the file system."""
    make_file(MIB)
    chatter = "null = os.open('/dev/null', os.O_WRONLY); [os.write(null, b'x') for _ in range(100_000)]"
    for report in [
        one_batch("update_in_place(200)", 20_000),
        one_batch("update_in_place(200)", 20_000, setup=chatter),
        one_batch("child.run('update_in_place(200)')", 20_000, "--children", setup="child = Child()"),
    ]:
        check(report, 200, 20_000)


def test_the_same_updates_to_one_that_was_written_a_page_at_a_time():
    make_file(4096)
    assert not check(one_batch("update_in_place(200)", 20_000), 200, 20_000)
    for options in [(), ("--children",)]:
        report = one_batch("os.waitpid(fork(lambda: update_in_place(2000)), 0)", 200_000, *options)
        assert not check(report, 2000, 200_000)


def test_one_large_write_call():
    assert not check(one_batch("write_new(64 * MIB)", 64 * MIB), 1, 64 * MIB)


def test_a_mapped_file():
    make_file(4096)
    report = one_batch("spend(0, 0, pages=1000)", 1000)
    assert report["measured"]["to_storage"] >= 4_096_000 and check(report, 0, 0)


# The ways in which a part of the engine can run a statement.
WRITERS = [
    "{}",
    "worker('brief', lambda: {}, stays=False).thread.join()",
    "os.waitpid(fork(lambda: {}), 0)",
]
DESCENDANTS = [
    "child = Child(); child.run('{}')",
    "child = Child(); child.run('{}'); time.sleep(0.1); child.finish()",
    "sh = Child(); child = Child(parent=sh); child.run('{}'); child.exit(); sh.finish('os.wait()')",
]


def test_it_is_given_just_when_the_rule_says_whoever_writes_and_whenever():
    """A run's pages come close to its allowance and the margin, so a miscount either way shows."""
    make_file(4096)
    draw, outcomes = random.Random(1), set()
    for run in range(36):
        has_children, is_server = run % 3 > 0, run % 3 == 2
        writers = WRITERS + DESCENDANTS if has_children else WRITERS

        # These are for the setup, two batches, the time between them and the shutdown.
        spent = [(draw.randrange(200), draw.choice([0, 1, 5000])) for _ in range(5)]
        pages = [count * (size + 8192) // 4096 for count, size in spent]
        pages[0] = draw.choice([0, 2000])
        pages[draw.randrange(1, 5)] += MIB // 4096 + draw.choice([-40, 20])
        steps = [
            draw.choice(writers).format(f"spend({count}, {size}, {stored})")
            for (count, size), stored in zip(spent, pages)
        ]
        setup, *later = steps
        a, between, b, last = [f"tell({step!r})" if is_server else step for step in later]
        source = f"say('begin a'); {a}; say('end 1'); {between}; say('begin b'); {b}; say('end 1')"
        source += f"; say('settle'); {last}"
        if is_server:
            with running(setup) as pid:
                report = measure(source, "--children", "--pid", pid)
        else:
            report = measure(f"{setup}; {source}", *["--children"] * has_children)
        calls = sum(count for count, _ in spent[1:])
        outcomes.add(check(report, calls, sum(count * size for count, size in spent[1:])))
    assert outcomes == {False, True}


skip_without_storage_counts()
run_tests(globals())
