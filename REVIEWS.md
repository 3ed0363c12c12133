# Reviews

## 2027-01-07, at 9f74b1a
I ran the built program on ext4 and tmpfs, as root, and once without capabilities as test/unprivileged.py does. Postgres and another user id weren't tried. Apart from what's below, these gave right answers:
- README.md's examples, odd batch names with `--by-name`, odd options and arguments, and `--data` through a link.
- `nohup`, an ignored SIGCHLD, closed and full outputs, and the program measuring itself.
- 50,000 batches with `--children --by-name` (20 s), and 2,000 threads (6 s).
- Seven runs with `--children --interval 1ms` of thousands of processes that fork, call exec from threads, lose their main thread and are adopted by a subreaper. Each total of write calls was exactly Linux's.

The workloads below use test/engine.py.

### Bug 1: a short cleanup process marked by `cmd:` is shown as a later batch's foreground
As root, run this with `--children --cleanup 'cmd:dd *'`. The second `dd` finishes between two samples, and is waited for a little later.

    from engine import *
    import subprocess
    def compact(mib):
        return subprocess.Popen(["dd", "if=/dev/zero", f"of=c{mib}", "bs=1M", f"count={mib}", "status=none"])
    batch("load"); compact(300).wait(); say("settle")
    batch("a")
    say("begin b"); write_new(4096); p = compact(1); time.sleep(0.2); say("end 4096")
    p.wait(); say("settle")

**Right answer:** its 1,048,576 bytes are cleanup in `shared by 2-3`, as they are with `--cleanup dd`. If the program can't tell, they're at least `unknown` with a caution, which is what README.md promises for a cleanup thread that no sample saw under its name. NOTES.md's rule 3 says that cleanup is never shown as foreground work.

**What it did,** in five runs of five: `3 b` has `foreground dd 1,048,576`, and a factor of 257 in place of 1. There's no shared row and no caution, and the report is complete.

### Bug 2: `--pid` with a thread's id counts a child's bytes twice
A server has a second thread that's idle. At a request, it forks a child that writes 1,048,576 bytes and sleeps for 0.3 s, and waits for it. The workload is `say("begin a")`, one request, `say("end 1048576")` and `say("settle")`. Run it with `--children --pid ID`, where ID is the second thread's. htop lists such ids under PID, and the report's own thread table has them.

**Right answer:** a total of 1,048,576 and a factor of 1.00, as with the process's id, or else a refusal with exit code 2. NOTES.md's rule 8 says that no byte is counted twice.

**What it did:** a total of 2,097,152 and a factor of 2.00, with exit code 0. The bytes are in both `foreground` and `unknown`. The only caution points the other way: "the last writes of 1 process may be missing, since nothing in the engine waited for it".

### Gaps for the owner to decide
Each follows from what README.md or NOTES.md says. Each gave a complete report with no caution.
1. **An ordinary user gets cleanup charged to the wrong batch if its process is waited for late.** With `--children --cleanup compact`, a child writes 1 MiB after batch `a` and exits. The workload sends `settle`, and only waits for the child during `b`. Root gets factors of 258 for `a` and 2 for `b`. With the exited child's counters hidden, they're 1 and 259. Should an exited child that's still hidden at a reply get a caution?
2. **Printing between batches takes the next batches' cleanup out of their factor.** The workload runs `load`, `settle`, prints 5,000 bytes, and runs three `update` batches, a 1 MiB compaction and `settle`. The printing counts as late cleanup, so the compaction is `shared by 1-4`. With `--by-name`, `update` has a factor of 1.00 in place of 86, and only `+ shared` hints at it. Printing an engine's statistics there is common.
3. **A short child of an engine that ignores SIGCHLD is missed,** with or without `--children`. A batch that wrote 4,096 bytes, and whose child wrote 1 MiB, has a factor of 1.00. /proc/PID/status shows that the signal is ignored, so there could be a caution.
4. **Cleanup that sleeps for longer than `--quiet` is charged to the next batch alone,** despite a `settle`. A compaction that batch `a` started, and that wrote during `b`, gave them factors of 1 and 257.
5. **An unmarked cleanup thread that only writes while batches are open passes for foreground.** The hint to pass `--cleanup` needs a write between batches too.
6. **Files on tmpfs count as free if `--data` is on a disk.** A batch that wrote 1 MiB to tmpfs and 4,096 bytes to the disk has a factor of 1.00, and not `unavailable`.
