// The conversation with a workload: what each announcement does, and when its reply is due.
import ./announcements { Announcement, Violation }
import ./counters { Count }
import ./ledger { Ledger }
import ./samples { Sample }

// Cleanup has settled after `quiet` with no activity. A wait for that gives up after `limit`.
pub data Patience { quiet: Duration, limit: Duration }

// A reply that's being held until cleanup settles. The first batch waits too, so that it isn't
// charged for cleaning up after the setup.
data Wait { since: Duration, first_batch: Text? = none }

pub type Session {
  pub readonly ledger: Ledger,
  pub readonly has_given_up: Bool = false,         // on some wait for cleanup to settle
  pub readonly has_unsettled_batch: Bool = false,  // the engine hasn't settled since the last batch
  patience: Patience,
  wait: Wait? = none,
  useful_total: Count = 0,
}
  claim @wait is none or not @ledger.timeline.is_open
  claim every method { @ledger.continues(old @ledger) }

pub fn Session.new(take ledger: Ledger, patience: Patience) -> Session {
  Session { ledger, patience }
}

pub fn Session.is_waiting(self) -> Bool { @wait is not none }

// Call this just after `observe`, so that all earlier writes are booked on the right side of the
// announcement. The reply is due as soon as the session isn't waiting.
pub fn Session.announce(edit self, announcement: Announcement, now: Duration) {
  claim if fails { identical(self, old self) }
  claim if succeeds and announcement is :settle {
    @is_waiting() and @ledger.timeline.last_busy == now
  }

  if @is_waiting() { fail Violation.did_not_wait }
  is_open = @ledger.timeline.is_open
  match announcement {
    :begin(_) | :settle if is_open => fail Violation.batch_is_open
    :begin(name) if @ledger.timeline.batches.is_empty() =>
      @start_waiting(Wait { since: now, first_batch: name })
    :begin(name) => @begin(name)
    :settle => @start_waiting(Wait { since: now })
    :end(_) if not is_open => fail Violation.no_batch_is_open
    :end(useful_bytes) => {
      @useful_total = @useful_total.checked_add(useful_bytes) else fail Violation.bad_count
      @ledger.timeline.end(useful_bytes, now)
    }
  }
}

// The workload may just have asked for cleanup that has yet to start, so earlier quiet doesn't
// count.
fn Session.start_waiting(edit self, wait: Wait) {
  require not @ledger.timeline.is_open

  @ledger.timeline.note_activity(wait.since)
  @wait = wait
}

fn Session.begin(edit self, name: Str) {
  require @wait is none

  @ledger.timeline.begin(name)
  @has_unsettled_batch = true
}

pub fn Session.observe(edit self, sample: Sample, now: Duration) {
  // A wait only ends after a whole quiet period, unless the session owns up to giving up.
  claim if (old self).is_waiting() and not @is_waiting() {
    @has_given_up or now - @ledger.timeline.last_busy >= @patience.quiet
  }

  claim if old @has_given_up { @has_given_up }

  // And it does end.
  claim if succeeds and old @wait is some(held) and now - held.since >= @patience.limit {
    not @is_waiting()
  }

  @ledger.record(sample, now)
  is_settled = @ledger.timeline.try_to_settle(now, @patience.quiet)
  if is_settled { @has_unsettled_batch = false }

  wait = @wait else return
  if not is_settled {
    if now - wait.since < @patience.limit { return }
    @has_given_up = true
  }

  @wait = none
  if wait.first_batch is some(name) { @begin(name) }
}
