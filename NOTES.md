# Notes

## Open questions
There are none.

## Rules that must always hold
1. The threads' figures and the unassigned remainder add up exactly to the process's total, which with `--children` is the whole engine's. So do the figures by batch, by name and by role.
2. No byte count is negative, and a thread is never charged more than its own counters show.
3. Cleanup is never shown as a batch's foreground work.
4. Cleanup that overlaps several batches is shown as shared, and isn't charged to any one of them. With `--by-name`, it's in a name's entry if all of them have that name, and otherwise stays shared.
5. Without storage counts, the factor is unavailable. It's never a made-up zero.
6. Cleanup counts as settled only after the engine really was quiet for a whole quiet period, however long the program is held up, and never at a sample that finds a cleanup thread at work. If the wait runs out, or the run breaks off, the report says that it's incomplete.
7. With `--cleanup`, unassigned bytes toward storage that may be an earlier batch's unsettled cleanup are never charged to a later batch without a caution.
8. No byte is counted twice, however a process's exit and the wait for it fall among the samples. Where the samples can't tell whether bytes were already counted, they're left out.
9. With `--children` and without `--pid`, once every descendant has been waited for within the engine, the total is exactly Linux's for the first process.
10. With `--by-name`, an entry's useful bytes and foreground bytes are exactly the sums of its batches'.
11. `--by-name` changes neither the whole run's factor nor the process total.
12. A caution changes no figure and no exit code.

## Other rules
- A batch lasts until the engine has next settled, so cleanup that starts in the third of three back-to-back batches is shared by all three.
- One batch is open at a time, though any number of threads may work on it.
- Without `--children`, an engine is one process. Linux adds a child process to its total when the engine waits for it, and not before. So a wait for cleanup doesn't wait for a child, and only a caution says so, which suggests the option.
- With `--children`, the engine is the first process and all its descendants, and it's quiet only when they all are. One that a sample has seen stays in it if its parent exits. With `--pid`, what they wrote before the run doesn't count.
- What a descendant wrote after its last sample is unassigned, and is cleanup by the same rule as an exited thread's, however late it's waited for. If nothing in the engine waits for it, that's lost, and it keeps what was sampled.
- A descendant whose counters stay hidden doesn't hold up the run, and counts once it's waited for. Its caution is given if they're hidden at a reply, or at two samples and never seen again, but not for a process that's exiting.
- With `--pid`, a descendant that's hidden as the run begins doesn't count when it's waited for, since that would count what it wrote before the run.
- The caution about processes that nothing waited for also counts those that have exited by the end of the run, and whose counters are hidden or that nothing is left to wait for. It leaves out any that exited before the run.
- A descendant's exit or failure doesn't make the report incomplete. One that's running when the run ends counts up to then, and is left running.
- With `--children`, a pattern that begins `cmd:` is matched against a descendant's command line at the sample that finds the bytes, and covers all its threads. An exiting process keeps its last one. It never matches the first process. Without the option, it's a pattern for names like any other.
- If a `--cleanup` pattern begins `cmd:`, a descendant whose command line no sample saw has its work in a batch shown as `unknown`, under its own role and thread. So has one that's found exiting under a new name. Either is still cleanup if a pattern matches it, or between batches.
- Cleanup that starts after the engine has settled, with no new batch, is shared by every batch so far. A checkpoint at shutdown is one such case.
- Shared cleanup leaves out the batches that began after its last write.
- With `--by-name`, the `shared by` rows that remain come after all the entries, aren't added up, and still go by batch numbers, as the cautions do. An entry is marked `+ shared`, and has `shares_cleanup` in the JSON, only if one of those rows covers a batch of its own.
- Between batches, if a thread passes less than 4,096 bytes to write calls in one sample and doesn't touch storage, that's outside the batches and counts as quiet. A `--cleanup` thread's writes always count as cleanup.
- A `--cleanup` thread that reads 4,096 bytes or more in one sample isn't quiet. If the engine had settled, cleanup counts as starting then, and not at its first write.
- A quiet period runs from the end of one sample to the start of another. Time that the program is held up, as by Ctrl-Z or a busy machine, counts toward neither `--quiet` nor `--settle-limit`, apart from the interval that it was due to rest and 10 ms.
- `settle` always waits for a whole quiet period from when it's sent. Its reply is `ok` even if the wait ran out, and the run goes on.
- A report is incomplete if the workload fails, breaks the protocol, announces no batch or leaves one open, if a wait runs out, if the engine given by `--pid` exits, or at a signal.
- A workload that breaks the protocol is stopped, and so is one whose run is interrupted. Its process group gets SIGTERM, and what's left of it SIGKILL five seconds later. An interrupted run prints its report, and then ends by the same signal.
- A complete report has a caution if the workload exited before cleanup settled, the engine had child processes when a batch began or ended or a wait ended (only without `--children`), a descendant exited that nothing in the engine waited for, a descendant's counters stayed hidden, a pattern matched no thread or command line, a thread looks like cleanup but isn't marked so, `unknown` bytes may be earlier batches' cleanup, the bytes toward storage are well above the write calls' allowance, or a batch looks free.
- The allowance covers the write calls that Linux counts in the engine's total, even those that fail or write nothing. With `--children`, a sample that has to leave out unassigned bytes, since they may be old or already counted, can leave out all its write calls.
- A report whose last wait ran out says that cleanup didn't settle, and has no caution to announce `settle`. That includes the wait after the workload exits, with `--pid`.
- A pattern that matched nothing gets one caution, however often it was given.
- Work that starts after a last `settle` has been answered is taken for the engine's shutdown. It's counted, and gets no caution.
- A thread that writes during a sample can hide unassigned bytes until a later one. So `begin` and `end` take up to ten samples, and at least two with `--children`, until one accounts for every byte. If none does and unassigned bytes then turn up, a caution says how many may have been booked late.
- What exited cleanup threads left can be hidden in the same way, and is still cleanup when it turns up. It's `unknown` if another thread has exited meanwhile, or if more turns up than could have been hidden.
- The factor is also unavailable for a batch with no useful bytes, for one that never ended (and then for its name's entry and the whole run), and if nothing was counted toward storage for any batch or its cleanup.
- A thread's writes go under the name that it has at the next sample, which also decides whether they're cleanup. One that's renamed can have several rows, and one that wrote nothing has none.
- With `--children`, all of a thread's rows give its process's last command line, and a change of command line only starts a new row if it changes the role.
- `--pid` with the id of any thread but a process's main one is refused, with exit code 2, before the workload starts. The message gives the process's id.
- `--children` is refused, with exit code 2, on a Linux that doesn't list each thread's children in /proc.
- Linux shows an exited process's threads only to root. For anyone else, the main thread's writes after the last sample are unassigned, and the first process's total is still exact.
- While the workload's counters can't be read, its replies are held. If they stay hidden for 30 seconds and it hasn't exited, it's stopped, and the report is incomplete.
- A workload that sends a line before it has read the last reply is refused. That can be missed if it then reads the reply or exits at once.
- What the workload prints goes to standard error. While nothing reads that, the run waits, and a signal then ends it after 30 seconds with no report.
- A suspension of the workload's process, by a signal or a debugger, is pointed out once if it lasts a second, whatever `--interval` is. Its descendants' aren't.
- The workload gets the standard input, unless that's a terminal.
