# Notes

## Open questions
There are none.

## Rules that must always hold
1. The threads' figures and the unassigned remainder add up exactly to the process's total, which with `--children` is the whole engine's. So do the figures by batch, by name and by role.
2. No byte count is negative, and a thread is never charged more than its own counters show.
3. Cleanup is never shown as a batch's foreground work.
4. Cleanup that overlaps several batches is shown as shared, and isn't charged to any one of them. With `--by-name`, it's in a name's entry if all of them have that name, and otherwise stays shared.
5. Without storage counts, the factor is unavailable. It's never a made-up zero.
6. Cleanup counts as settled only after the engine really was quiet for a whole quiet period, however long the program is held up, and never at a sample that finds a cleanup thread at work. If the wait runs out, or the run breaks off, the report says that it's incomplete.
7. With `--cleanup`, unassigned bytes toward storage that may be an earlier batch's unsettled cleanup are never charged to a later batch without a caution.
8. No byte is counted twice, however a process's exit and the wait for it fall among the samples. Where the samples can't tell whether bytes were already counted, they're left out.
9. With `--children` and without `--pid`, once every descendant has been waited for within the engine, the total is exactly Linux's for the first process.
10. With `--by-name`, an entry's useful bytes and foreground bytes are exactly the sums of its batches'.
11. `--by-name` changes neither the whole run's factor nor the process total.
12. A caution changes no figure and no exit code.

## Other rules
- A report is incomplete if the workload fails, breaks the protocol, announces no batch or leaves one open, if its counters stay hidden, if a wait runs out, if the engine given by `--pid` exits, or at a signal.
- `--children` is refused on a Linux that doesn't list each thread's children in /proc. When `--pid` refuses a thread's id, it gives the process's. Either comes before the workload starts.
- A workload is stopped if it breaks the protocol, if the run is interrupted, or if its counters stay hidden for 30 seconds, during which its replies are held. Its process group gets SIGTERM, and what's left of it SIGKILL five seconds later. Sending a line before reading the last reply breaks the protocol, though that can be missed if it then reads the reply or exits at once.
- An interrupted run prints its report, and then ends by the same signal. While nothing reads what the workload prints, the run waits, and a signal then ends it after 30 seconds with no report.
- `settle` waits for a whole quiet period from when it's sent. Its reply is `ok` even if the wait ran out, and the run goes on. Of any time that the program is held up, only the interval that it was due to rest and 10 ms count toward a wait.
- If the engine had settled, cleanup starts when a `--cleanup` thread reads 4,096 bytes in one sample, and not at its first write. Shared cleanup leaves out the batches that began after its last write.
- A thread that writes during a sample can hide unassigned bytes until a later one. So `begin` and `end` take up to ten samples, and at least two with `--children`, until one accounts for every byte. If none does and unassigned bytes then turn up, a caution says how many may have been booked late. What exited cleanup threads left is still cleanup when it turns up, unless another thread has exited meanwhile, or more turns up than could have been hidden.
- A thread's writes go under the name that it has at the next sample, which also decides whether they're cleanup. One that's renamed can have several rows, and one that wrote nothing has none. A change of command line only starts a new row if it changes the role.
- An exiting process keeps its last command line. One whose work is `unknown` for want of a line keeps its own role and thread. Without `--children`, a pattern that begins `cmd:` is for threads' names.
- With `--by-name`, the `shared by` rows that remain aren't added up, and go by batch numbers, as the cautions do.
- A run that ends before cleanup has settled gets a caution to announce `settle`, even if it's interrupted during one. It gets none once a last `settle` has been answered, or the wait after the workload exits with `--pid` is over, even if that wait ran out. Later work is then counted as the engine's shutdown.
- Without `--children`, a wait for cleanup doesn't wait for a child. A caution suggests the option if the engine has one when a batch begins or ends, or a wait ends.
- A pattern that matched nothing gets one caution, however often it was given. A role that wrote both in and between batches gets one too, unless it's the main thread's or is marked as cleanup.
- The caution about a hidden descendant is given if its counters are hidden at a reply, or at two samples and never seen again, but not for a process that's exiting.
- The caution about processes that nothing waited for also counts those that have exited by the end of the run, and whose counters are hidden or that nothing is left to wait for. It leaves out any that exited before the run.
- The allowance covers the write calls that Linux counts in the engine's total, even those that fail or write nothing. With `--children`, a sample that has to leave out unassigned bytes, since they may be old or already counted, can leave out all its write calls.
