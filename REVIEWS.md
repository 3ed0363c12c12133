# Reviews
The five bugs below have since been dealt with, as README.md describes. The owner chose to leave the twelve gaps as they are.

## 2027-01-07, at 9f74b1a
I ran the built program on ext4 and tmpfs, as root, and once without capabilities as test/unprivileged.py does. Postgres and another user id weren't tried. Apart from what's below, these gave right answers:
- README.md's examples, odd batch names with `--by-name`, odd options and arguments, and `--data` through a link.
- `nohup`, an ignored SIGCHLD, closed and full outputs, and the program measuring itself.
- 50,000 batches with `--children --by-name` (20 s), and 2,000 threads (6 s).
- Seven runs with `--children --interval 1ms` of thousands of processes that fork, call exec from threads, lose their main thread and are adopted by a subreaper. Each total of write calls was exactly Linux's.

The workloads below use test/engine.py.

### Bug 1: a short cleanup process marked by `cmd:` is shown as a later batch's foreground
As root, run this with `--children --cleanup 'cmd:dd *'`. The second `dd` finishes between two samples, and is waited for a little later.

    from engine import *
    import subprocess
    def compact(mib):
        return subprocess.Popen(["dd", "if=/dev/zero", f"of=c{mib}", "bs=1M", f"count={mib}", "status=none"])
    batch("load"); compact(300).wait(); say("settle")
    batch("a")
    say("begin b"); write_new(4096); p = compact(1); time.sleep(0.2); say("end 4096")
    p.wait(); say("settle")

**Right answer:** its 1,048,576 bytes are cleanup in `shared by 2-3`, as they are with `--cleanup dd`. If the program can't tell, they're at least `unknown` with a caution, which is what README.md promises for a cleanup thread that no sample saw under its name. NOTES.md's rule 3 says that cleanup is never shown as foreground work.

**What it did,** in five runs of five: `3 b` has `foreground dd 1,048,576`, and a factor of 257 in place of 1. There's no shared row and no caution, and the report is complete.

### Bug 2: `--pid` with a thread's id counts a child's bytes twice
A server has a second thread that's idle. At a request, it forks a child that writes 1,048,576 bytes and sleeps for 0.3 s, and waits for it. The workload is `say("begin a")`, one request, `say("end 1048576")` and `say("settle")`. Run it with `--children --pid ID`, where ID is the second thread's. htop lists such ids under PID, and the report's own thread table has them.

**Right answer:** a total of 1,048,576 and a factor of 1.00, as with the process's id, or else a refusal with exit code 2. NOTES.md's rule 8 says that no byte is counted twice.

**What it did:** a total of 2,097,152 and a factor of 2.00, with exit code 0. The bytes are in both `foreground` and `unknown`. The only caution points the other way: "the last writes of 1 process may be missing, since nothing in the engine waited for it".

### Gaps for the owner to decide
Each follows from what README.md or NOTES.md says. Each gave a complete report with no caution.
1. **An ordinary user gets cleanup charged to the wrong batch if its process is waited for late.** With `--children --cleanup compact`, a child writes 1 MiB after batch `a` and exits. The workload sends `settle`, and only waits for the child during `b`. Root gets factors of 258 for `a` and 2 for `b`. With the exited child's counters hidden, they're 1 and 259. Should an exited child that's still hidden at a reply get a caution?
2. **Printing between batches takes the next batches' cleanup out of their factor.** The workload runs `load`, `settle`, prints 5,000 bytes, and runs three `update` batches, a 1 MiB compaction and `settle`. The printing counts as late cleanup, so the compaction is `shared by 1-4`. With `--by-name`, `update` has a factor of 1.00 in place of 86, and only `+ shared` hints at it. Printing an engine's statistics there is common.
3. **A short child of an engine that ignores SIGCHLD is missed,** with or without `--children`. A batch that wrote 4,096 bytes, and whose child wrote 1 MiB, has a factor of 1.00. /proc/PID/status shows that the signal is ignored, so there could be a caution.
4. **Cleanup that sleeps for longer than `--quiet` is charged to the next batch alone,** despite a `settle`. A compaction that batch `a` started, and that wrote during `b`, gave them factors of 1 and 257.
5. **An unmarked cleanup thread that only writes while batches are open passes for foreground.** The hint to pass `--cleanup` needs a write between batches too.
6. **Files on tmpfs count as free if `--data` is on a disk.** A batch that wrote 1 MiB to tmpfs and 4,096 bytes to the disk has a factor of 1.00, and not `unavailable`.

## 2027-01-07, a second look, at d395fec
The code is as it was for the review above, so its bugs stand, and I didn't repeat it. I ran the built program as root, on Linux 7.3 and ext4. Postgres and another user id still weren't tried. Apart from what's below, these gave right answers:
- 60 random workloads with known write calls, whose threads and child processes start and exit in mid-batch, with and without `--children` and `--by-name`. Every batch, name and shared row had exactly its own work and its cleanup.
- Cleanup that starts just before the quiet period ends, among up to 4,000 processes.
- Node as the engine, `strace -f` around it, a first process whose main thread exits, and an interruption in the last wait with `--pid`.
- Non-blocking outputs, extreme durations, and a `cmd:` pattern with many stars against a line of 100,000 bytes.
- 20,000 batches that each settle and then have late cleanup (53 s), and 5,000 batches beside 100 threads (37 s).

The workloads below use test/engine.py. The numbers go on from the review above.

### Bug 3: a small update's factor can be 250 times what it costs the disk, with no caution
In the `--data` folder, run `dd if=/dev/zero of=f bs=1M count=64 conv=fsync`. Then measure this, with no other options.

    from engine import *
    f = os.open("f", os.O_RDWR)
    say("begin update")
    for i in range(200): os.pwrite(f, b"y" * 100, i * 300000); os.fdatasync(f)
    say("end 20000"); say("settle")

**Right answer:** a factor of about 42, or else a caution. The whole disk wrote about 860,000 bytes meanwhile, by its `stat` file in /sys/block. If `dd` makes the same file with `bs=4k count=16384`, the program does say 41.98. SPEC.md's purpose is "what a small update really costs the disk", and README.md only warns that To storage leaves things out.

**What it did,** in three runs: factors of 9,911 to 10,486, as in "209,715,200 bytes went toward storage for 20,000 useful bytes". Each report was complete, with no caution.

A real engine meets it too. I ran the same 200 single-row updates on a SQLite table of 500,000 rows of 100 bytes, after a scan of the table. The disk wrote 8.2 MB each time. The factor was 248 on the file as SQLite had built it, 1,476 on a copy made by `cp`, and 19,020 once the file had been dropped from the page cache, so that the scan read it back.

The figure seems to be Linux's own, which counts a whole large folio when any of it is dirtied. So the owner may have to choose between a caution and a warning in README.md.

### Bug 4: with `--children`, suspending the program during a wait can make running cleanup count as settled
Run this with `--children --cleanup compact`. One or two seconds after it prints `now`, send `bytes-asked` SIGTSTP, as Ctrl-Z does, and SIGCONT two seconds later. The engine keeps running meanwhile.

    from engine import *
    import subprocess
    c = Child("compact")
    idle = [subprocess.Popen(["sleep", "60"]) for _ in range(500)]
    batch("a")
    c.send("for _ in range(32): write_new(MIB); time.sleep(0.3)")
    print("now", flush=True); say("settle")
    os.kill(c.pid, 9); c.wait()
    for p in idle: p.kill(); p.wait()

**Right answer:** 32 MiB of cleanup and a factor of about 8,200, as without the pause. The compaction never rests for much more than 0.3 s, and NOTES.md's rule 6 says that cleanup counts as settled only after a whole quiet period, which is 1 s here.

**What it did,** in 8 runs of 30: it answered `settle` in mid-compaction, and gave 12 or 13 MiB and a factor of 3,073 to 3,332. The report was complete, with no caution and exit code 0. A like workload with 50 idle processes settled early in 1 run of 10. One with 1,000 threads and no `--children` was right in all 15.

### Bug 5: a workload that asks for a password hangs the run, with nothing on the screen
At a terminal, run `bytes-asked --data . --settle-limit 2s python3 -c 'import getpass; getpass.getpass()'`, with any announcements after that, and type a password. Database clients and `sudo` ask in the same way, through /dev/tty, though I only tried this one.

**Right answer:** the prompt works, or the program says that the workload has been stopped for using the terminal. NOTES.md only says that the workload doesn't get a terminal as its standard input.

**What it did:** it showed no prompt and no message, and the terminal echoed the password. The workload was still stopped, in state `T`, when I pressed Ctrl-C after 47 s. The report then said only that the run was interrupted and no batch was announced.

### More gaps for the owner to decide
The first five follow from what README.md or NOTES.md says, and each gave a complete report with no caution.

7. **A cleanup thread's writes through io_uring are foreground work.** Linux does a buffered write in a helper thread, `iou-wrk-ID`, where ID is the thread that asked. With `--cleanup compact`, 1 MiB that `compact` wrote during `b`, just after `a`, was `foreground iou-wrk`, and `b` had a factor of 258 in place of 1 or 2. Should a helper go by the thread that it works for?
8. **One counted page silences the caution about dirty pages.** The setup wrote 8 MiB without syncing. A batch wrote a new file of 4,096 bytes, updated 1,000 of the setup's pages and called `fsync`. It had 12,288 bytes toward storage, against about 4 MB for those pages, though its 104,096 bytes of write calls show that something's missing.
9. **A pool thread that's only named for the length of a job loses the job's last writes to the foreground.** With `--cleanup merge`, one was called `merge` for 0.3 s, wrote 1 MiB, and went back to `pool`. It was all `foreground pool`, and the pattern counted as matched.
10. **A short foreground thread's bytes leave its batch if a cleanup thread exits just then.** A request thread wrote 1 MiB in `b`, and an idle `compact` thread exited. The bytes were cleanup in `shared by 1-2`, and `b` had a factor of 1.00 in place of 257.
11. **Deleting the test's files after the last `settle` comes off Net.** A batch wrote 1 MiB without syncing, and the workload removed the file as it exited. The headline was "1.00, or 0.00 net of canceled writes".
12. **The workload doesn't inherit descriptors above 2,** which no page says. So an argument such as `<(generate-keys)` fails, with the workload's own "cannot open /dev/fd/63" and an incomplete report.
