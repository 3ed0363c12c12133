// Tells from the threads that have exited whether a sample's remainder is cleanup.
import ./counters { Counters }
import ./roles { Roles }
import ./samples { Reading, Sample, is_among }

pub type Exits {
  pub readonly threads: List<Reading>,  // those that the last sample saw
  // The most that cleanup threads left which has yet to turn up. A thread that exits or writes in
  // the middle of a sample hides some of the remainder until a later one.
  pub readonly hidden: Counters = Counters {},
}

pub fn Exits.new(threads: [Reading]) -> Exits { Exits { threads } }

// Whether some of the last sample's threads aren't in this one, or some have been waited for.
pub spec fn Exits.are_any(self, sample: Sample) -> Bool {
  opaque

  sample.waited_for.size > 0 or any earlier in @threads { not is_among(earlier, sample.threads) }
}

// Whether there are such threads, and all of them were cleanup threads.
pub spec fn Exits.are_all_cleanup(self, roles: Roles, sample: Sample) -> Bool {
  opaque

  @are_any(sample)
    and every thread in sample.waited_for { roles.is_cleanup(thread) }
    and every earlier in @threads {
      is_among(earlier, sample.threads) or roles.is_cleanup(earlier.thread)
    }
}

// Returns whether the `remainder` that turned up at this sample is cleanup. `uncounted` is what the
// sample left for later ones.
pub fn Exits.note_sample(
  edit self,
  roles: Roles,
  sample: Sample,
  remainder: Counters,
  uncounted: Counters,
) -> Bool {
  spec was = old self
  claim result
    == if was.are_any(sample) {
      was.are_all_cleanup(roles, sample)
    } else {
      not was.hidden.is_zero() and was.hidden.covers(remainder)
    }

  // Only cleanup threads' exits leave anything to come, and no more than the sample left out.
  claim uncounted.covers(@hidden) and @threads == sample.threads
  claim @hidden.is_zero()
    or was.are_all_cleanup(roles, sample)
    or was.hidden.covers(@hidden.plus(remainder))

  running = Set.of(sample.threads.map(each => (each.thread.id, each.start_time)))
  exited = @threads.filter(each => not running.has((each.thread.id, each.start_time)))
  are_any = not exited.is_empty() or not sample.waited_for.is_empty()
  @threads = sample.threads
  if not are_any and not @hidden.is_zero() and @hidden.covers(remainder) {
    @hidden = @hidden.minus(remainder).lowest(uncounted)
    return true
  }

  is_cleanup = are_any
    and exited.all(each => roles.is_cleanup(each.thread))
    and sample.waited_for.all(thread => roles.is_cleanup(thread))
  @hidden = if is_cleanup { uncounted } else { Counters {} }
  is_cleanup
}
