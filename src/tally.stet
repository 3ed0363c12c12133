// The total of an engine of several processes. It only rises by writes that are sure to be new.
import ./writes { Writes }

// What one census shows.
pub data Findings {
  by_threads: Writes = Writes {},  // what threads wrote since the last census
  // The totals of processes that no other's total includes, before and after their threads.
  before: Writes = Writes {},
  after: Writes = Writes {},
  in_doubt: Writes = Writes {},  // the last totals of those that another's may include
  may_be_old: Bool = false,      // they may have gained bytes from before the run
}

pub type Tally {
  pub readonly counted: Writes = Writes {},  // the total, less what threads may yet account for
  pub readonly latest: Writes = Writes {},
  pub readonly lost: Writes = Writes {},      // what was counted, and is in no process's total now
  pub readonly left_out: Writes = Writes {},  // what's in those totals, and may not be counted
}
  claim @latest.covers(@counted)

pub fn Tally.new() -> Tally { Tally {} }

// Keeps what was sampled of a process that nothing in the engine waited for.
pub fn Tally.keep(edit self, total: Writes) { @lost = @lost.plus(total) }

pub fn Tally.advance(edit self, found: Findings) {
  // Nothing that was counted is taken back, and there's room for all that the threads wrote.
  claim @counted.covers(old @latest) and @counted.covers((old @counted).plus(found.by_threads))

  // Beyond that, it's just what the totals show. What's in doubt or may be old adds nothing.
  claim if found.after.covers(found.before) {
    known = (old @counted).plus(found.by_threads).highest(old @latest)
    shown = found.after.plus(old @lost).beyond(old @left_out)
    @latest == if found.may_be_old { known } else { known.highest(shown) }
  }

  sure = @counted.plus(found.by_threads).highest(@latest)
  at_most = found.after.plus(found.in_doubt)
  if found.may_be_old {
    @left_out = @left_out.highest(at_most.plus(@lost).beyond(sure))
  }

  @counted = sure.highest(found.before.plus(@lost).beyond(@left_out))
  @latest = @counted.highest(found.after.plus(@lost).beyond(@left_out))

  // Several processes may each seem to have been waited for, though the totals can't hold them all.
  @lost = @lost.highest(@latest.plus(@left_out).beyond(at_most))
}
