// Keeps track of the batches, and decides which of them a write is charged to.
//
// No counter says what caused a write. So a batch is taken to last until the engine has settled,
// and cleanup belongs to every batch that has begun since it last did.
//
// Every time here is the Stopwatch's, so it leaves out any time that the program was held up.
import ./counters { Count, Counters }
import ./stopwatch { Elapsed }

pub data Batch {
  name: Text,
  follows_unsettled: Bool,      // it began before the earlier batches had settled
  useful_bytes: Count? = none,  // none until it ends
}

// A run of batches, by the positions of its first and last.
pub data Span { first: Size, last: Size }

pub type Account =
  | outside        // the setup before the first batch, or chatter between batches
  | during(Size)   // the work of this batch
  | cleanup(Size)  // the cleanup of this spell

pub type Timeline {
  pub readonly batches: List<Batch> = [],
  pub readonly is_open: Bool = false,  // whether the last batch has yet to end
  // A spell runs from one time that the engine settled to the next. Each has the batches that its
  // cleanup overlaps, which leaves out any that began after the last of that cleanup.
  pub readonly spells: List<Span> = [],
  pub readonly is_settled: Bool = true,
  pub readonly last_busy: Duration = 0s,
}
  claim if @is_open { not @is_settled }
  claim @is_settled or @spells.size > 0
  claim every span in @spells { span.first <= span.last < @batches.size }
  claim every method { @continues(old self) }

// Whether all that was over in `earlier` is as it was. A spell that was under way may have gained
// batches, but hasn't lost any.
pub spec fn Timeline.continues(self, earlier: Timeline) -> Bool {
  @spells.size >= earlier.spells.size
    and @batches.size >= earlier.batches.size
    and every at, span in earlier.spells {
      if earlier.is_under_way(at) {
        @spells[at].first == span.first and @spells[at].last >= span.last
      } else {
        @spells[at] == span and not @is_under_way(at)
      }
    }
    and every at, batch in earlier.batches {
      earlier.is_running(at) or (@batches[at] == batch and not @is_running(at))
    }
}

pub spec fn Timeline.is_under_way(self, spell: Int) -> Bool {
  not @is_settled and spell == @spells.size - 1
}

pub spec fn Timeline.is_running(self, batch: Int) -> Bool {
  @is_open and batch == @batches.size - 1
}

// Whether the account is that of a batch that has ended, or of a spell that has.
pub spec fn Timeline.has_closed(self, account: Account) -> Bool {
  match account {
    :outside => false
    :during(batch) => batch < @batches.size and not @is_running(batch)
    :cleanup(spell) => spell < @spells.size and not @is_under_way(spell)
  }
}

pub fn Timeline.new() -> Timeline { Timeline {} }

pub fn Timeline.begin(edit self, name: Str) {
  require not @is_open
  claim @is_open
    and @batches == old @batches + [Batch { name, follows_unsettled: not old @is_settled }]

  // The batch joins the spell that's under way, if there is one.
  claim @spells
    == if old @is_settled {
      old @spells + [Span { first: old @batches.size, last: old @batches.size }]
    } else {
      old @spells
    }

  if @is_settled {
    @spells.push(Span { first: @batches.size, last: @batches.size })
  }

  @batches.push(Batch { name, follows_unsettled: not @is_settled })
  @is_open = true
  @is_settled = false
}

pub fn Timeline.end(edit self, useful_bytes: Count, now: Duration) {
  require @is_open
  claim not @is_open and not @is_settled and @last_busy == now and @spells == old @spells
  claim @batches.size == old @batches.size
    and @batches[@batches.size - 1].useful_bytes == useful_bytes

  @batches[@batches.size - 1].useful_bytes = useful_bytes
  @is_open = false
  @last_busy = now
}

// Starts the quiet period over.
pub fn Timeline.note_activity(edit self, now: Duration) { @last_busy = now }

// A compaction may read for a long time before it writes anything.
pub fn Timeline.note_cleanup_reads(edit self, bytes: Count, now: Duration) {
  if bytes >= page_bytes { @note_work(now) }
}

// Notes work that has no bytes to charge yet. If the engine had settled, any batch may have caused
// it, and a batch that begins before it's over won't have its cleanup to itself.
pub fn Timeline.note_work(edit self, now: Duration) {
  claim @is_busy_at(now)
  claim @spells
    == if old @is_settled and not @batches.is_empty() {
      old @spells + [Span { first: 0, last: @batches.size - 1 }]
    } else {
      old @spells
    }

  @last_busy = now
  if @is_settled and not @batches.is_empty() {
    @spells.push(Span { first: 0, last: @batches.size - 1 })
    @is_settled = false
  }
}

// Whether the quiet period starts at `now`, and any batches have yet to settle.
pub spec fn Timeline.is_busy_at(self, now: Duration) -> Bool {
  @last_busy == now and (@batches.is_empty() or not @is_settled)
}

// Returns whether the engine has now been quiet for long enough to count as settled. If it has but
// a cleanup thread is at work, the quiet period starts over. Being at work at any other time
// doesn't matter, or a thread that wakes now and then would hold up the run. The sample that ended
// `now` only shows quiet up to when it began, `took` earlier.
pub fn Timeline.try_to_settle(
  edit self,
  now: Duration,
  took: Elapsed,
  quiet: Duration,
  is_cleanup_at_work: Bool,
) -> Bool {
  spec is_due = not old @is_open and now - took - old @last_busy >= quiet
  claim result == (is_due and not is_cleanup_at_work)
  claim identical(self, Timeline {
    ..old self,
    is_settled: old @is_settled or result,
    last_busy: if is_due and is_cleanup_at_work { now } else { old @last_busy },
  })

  if @is_open or now - took - @last_busy < quiet { return false }
  if is_cleanup_at_work {
    @note_activity(now)
    return false
  }

  @is_settled = true
  true
}

// Returns the account for what a thread wrote between the last sample and `now`.
pub fn Timeline.charge(
  edit self,
  written: Counters,
  is_cleanup_thread: Bool,
  now: Duration,
) -> Account {
  claim @batches == old @batches and @is_open == old @is_open
  claim if @is_settled { old @is_settled }
  claim @last_busy == now or @last_busy == old @last_busy

  // A batch's own work is what's written while it's open, and never by a cleanup thread.
  claim (result is :during(_)) == (@is_open and not is_cleanup_thread)
  claim if result is :during(batch) { batch == @batches.size - 1 }

  // Once a batch has begun, nothing that touches storage is left out, or passes for quiet.
  claim if written.to_storage > 0 or written.canceled > 0 or is_cleanup_thread {
    @last_busy == now and (result is :outside) == @batches.is_empty()
  }

  // Cleanup overlaps the latest batch and all the others of its spell. If it comes after the engine
  // seemed to have settled, as a checkpoint at shutdown does, any batch may have caused it.
  claim if result is :cleanup(spell) {
    not @is_settled
      and spell == @spells.size - 1
      and @spells[spell].last == @batches.size - 1
      and @spells[spell].first == if old @is_settled { 0 } else { (old @spells)[spell].first }
  }

  if not is_cleanup_thread and is_chatter(written) and not @is_open { return :outside }
  @note_work(now)
  if @batches.is_empty() { return :outside }
  latest = @batches.size - 1
  if @is_open and not is_cleanup_thread { return :during(latest) }

  @spells[@spells.size - 1].last = latest
  :cleanup(@spells.size - 1)
}

const page_bytes = 4096

// Announcements, progress lines and wake-ups go through write calls too. If they were taken for
// cleanup, an engine with a heartbeat would never settle.
fn is_chatter(written: Counters) -> Bool {
  not written.touches_storage() and written.write_calls < page_bytes
}
