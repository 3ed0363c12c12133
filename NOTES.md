# Notes

## Open questions
SPEC.md is a brief, so these were decided here.
- **Which batches does cleanup overlap?** The counters can't say what caused a write. Here a batch lasts until the engine has next settled, so cleanup that starts in the third of three back-to-back batches is shared by all three. But if an engine holds a batch in memory through a quiet spell, and flushes it during a later batch, the later batch is charged.
- **Are canceled writes taken off the factor?** Both are given: the factor leaves them in, and the net factor takes them off.
- **May batches overlap each other?** No. One batch is open at a time, though any number of threads may work on it.
- **Is an engine one process?** Yes, since the spec speaks of "the process's total". Linux adds a child process to that total when the engine waits for it, and not before.

## Rules that must always hold
1. The threads' figures and the unassigned remainder add up exactly to the process's total. So do the figures by batch, and those by role.
2. No byte count is negative, and a thread is never charged more than its own counters show.
3. Cleanup is never shown as a batch's foreground work.
4. Cleanup that overlaps several batches is shown as shared, and isn't charged to any one of them.
5. Without storage counts, the factor is unavailable. It's never a made-up zero.
6. Cleanup counts as settled only after a whole quiet period. If the wait runs out, or the run breaks off, the report says that it's incomplete.
