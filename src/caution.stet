// The cautions that a report can have, and their wording. cautions.stet says when each is given.
import ./allowance { Excess }

pub type Caution =
  | ended_unsettled
  | unsampled_children
  | unwaited(processes: Int)
  | hidden_descendant(as_run_began: Bool)
  | overdue(bytes: Int)
  | may_be_earlier_cleanup(bytes: Int)
  | above_allowance(Excess)
  | look_free(batches: Size, first: Size, name: Text)
  | unmatched_name(pattern: Text)
  | unmatched_command(pattern: Text)
  | unmarked_cleanup(role: Text)

pub fn Caution.message(self) -> Text {
  match self {
    :ended_unsettled =>
      "the run ended before cleanup was seen to settle. Announce `settle` before exiting"
    :unsampled_children =>
      "the engine had child processes, which only count once it has waited for them."
        + " Pass --children to measure them as they run"
    :unwaited(processes) =>
      "the last writes of {processes.with_noun("process", "processes")} may be missing, since"
        + " nothing in the engine waited for {if processes == 1 { "it" } else { "them" }}"
    :hidden_descendant(
      as_run_began
    ) => "a descendant's counters were hidden from this user, so it only counts once it has been"
      + " waited for"
      + if as_run_began { ", and not at all if they were as the run began" } else { "" }
    :overdue(bytes) =>
      "the engine was writing as a batch began or ended, so up to {bytes.with_commas()} unassigned"
        + " bytes in each counter may belong to an earlier batch or cleanup"
    :may_be_earlier_cleanup(bytes) =>
      "{bytes.with_commas()} unknown bytes toward storage may be earlier batches' cleanup, which"
        + " hadn't settled. Announce `settle` between batches"
    :above_allowance(Excess { to_storage, allowance }) =>
      "{to_storage.with_commas()} bytes went toward storage, against an allowance of"
        + " {allowance.with_commas()} for the write calls, so the factor may be far above what the"
        + " disk wrote. Linux counts a whole cached block when any of it changes"
    :look_free(batches, first, name) =>
      "{batches.with_noun("batch", "batches")} sent nothing toward storage"
        + " (first: `{first + 1} {name}`), and may have rewritten dirty pages or still be in memory."
        + " Flush and sync before `settle`"
    :unmatched_name(pattern) =>
      "no thread's name matched `{pattern}`. Linux cuts a name to 15 bytes"
    :unmatched_command(pattern) => "no descendant's command line matched `{pattern}`"
    :unmarked_cleanup(role) =>
      "`{role}` wrote both in and between batches. If it only does cleanup, pass --cleanup"
  }
}
