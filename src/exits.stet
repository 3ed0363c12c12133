// Tells from the threads that have exited whether a sample's remainder is cleanup.
import ./counters { Counters }
import ./roles { Roles }
import ./samples { Reading, is_among }

pub type Exits {
  pub readonly threads: List<Reading>,  // those that the last sample saw
  // The most that cleanup threads left which has yet to turn up. A thread that exits or writes in
  // the middle of a sample hides some of the remainder until a later one.
  pub readonly hidden: Counters = Counters {},
}

pub fn Exits.new(threads: [Reading]) -> Exits { Exits { threads } }

// Whether some of the last sample's threads aren't among these.
pub spec fn Exits.are_any(self, threads: [Reading]) -> Bool {
  opaque

  any earlier in @threads { not is_among(earlier, threads) }
}

// Whether some aren't, and all of those were cleanup threads.
pub spec fn Exits.are_all_cleanup(self, roles: Roles, threads: [Reading]) -> Bool {
  opaque

  @are_any(threads) and every earlier in @threads {
    is_among(earlier, threads) or roles.is_cleanup(earlier.thread.name)
  }
}

// Returns whether the `remainder` that turned up at this sample is cleanup. `uncounted` is what the
// sample left for later ones.
pub fn Exits.note_sample(
  edit self,
  roles: Roles,
  threads: [Reading],
  remainder: Counters,
  uncounted: Counters,
) -> Bool {
  spec was = old self
  claim result
    == if was.are_any(threads) {
      was.are_all_cleanup(roles, threads)
    } else {
      not was.hidden.is_zero() and was.hidden.covers(remainder)
    }

  // Only cleanup threads' exits leave anything to come, and no more than the sample left out.
  claim uncounted.covers(@hidden) and @threads == threads
  claim @hidden.is_zero()
    or was.are_all_cleanup(roles, threads)
    or was.hidden.covers(@hidden.plus(remainder))

  running = Set.of(threads.map(each => (each.thread.id, each.start_time)))
  exited = @threads.filter(each => not running.has((each.thread.id, each.start_time)))
  @threads = threads
  if exited.is_empty() and not @hidden.is_zero() and @hidden.covers(remainder) {
    @hidden = @hidden.minus(remainder).lowest(uncounted)
    return true
  }

  is_cleanup = not exited.is_empty() and exited.all(each => roles.is_cleanup(each.thread.name))
  @hidden = if is_cleanup { uncounted } else { Counters {} }
  is_cleanup
}
