// The conversation with a workload: what each announcement does, and when its reply is due.
import ./announcements { Announcement, Violation }
import ./counters { Count }
import ./ledger { Ledger }
import ./roles { Roles }
import ./samples { Sample }
import ./stopwatch { Elapsed }

// Cleanup has settled after `quiet` with no activity. A wait for that gives up after `limit`.
pub data Patience { quiet: Duration, limit: Duration } where quiet > 0s

// A reply that's being held until cleanup settles. The first batch waits too, so that it isn't
// charged for cleaning up after the setup.
data Wait { since: Duration, first_batch: Text? = none }

pub type Session {
  pub readonly ledger: Ledger,
  pub readonly has_given_up: Bool = false,  // on some wait for cleanup to settle
  pub readonly patience: Patience,
  wait: Wait? = none,
  has_waited: Bool = false,  // the last announcement was `settle`, and its wait is over
  useful_total: Count = 0,
}
  claim @wait is none or not @ledger.timeline.is_open
  claim every method { @ledger.continues(old @ledger) }
  claim every method {
    @patience == old @patience and (@has_given_up or not old @has_given_up)
  }

pub fn Session.new(take ledger: Ledger, patience: Patience) -> Session {
  Session { ledger, patience }
}

pub fn Session.is_waiting(self) -> Bool { @wait is not none }

// Whether the run would cut cleanup short by ending now, for want of a `settle`. Work that follows
// a wait is taken for the engine's shutdown, and a wait that runs out is reported as that.
pub fn Session.owes_a_wait(self) -> Bool { not @ledger.timeline.is_settled and not @has_waited }

// Call this just after `observe`, so that all earlier writes are booked on the right side of the
// announcement. The reply is due as soon as the session isn't waiting.
pub fn Session.announce(edit self, announcement: Announcement, now: Duration) {
  claim if fails { identical(self, old self) }
  claim if succeeds and announcement is :settle {
    @is_waiting() and @ledger.timeline.last_busy == now
  }

  claim if succeeds and announcement is :begin(_) { @is_waiting() or @ledger.timeline.is_open }
  claim if succeeds and announcement is :end(useful_bytes) {
    not @ledger.timeline.is_open and @ledger.timeline.batches.last()?.useful_bytes == useful_bytes
  }

  // The first batch waits too. No announcement ends a wait, or makes the engine count as settled.
  claim if succeeds and (old @ledger).timeline.batches.is_empty() { @is_waiting() }
  claim if succeeds and @wait is some(held) {
    held.since == now and @ledger.timeline.last_busy == now
  }

  claim if (old self).is_waiting() { fails }
  claim if @ledger.timeline.is_settled { old @ledger.timeline.is_settled }
  claim @ledger.timeline.last_busy == now
    or @ledger.timeline.last_busy == old @ledger.timeline.last_busy

  if @is_waiting() { fail Violation.did_not_wait }
  is_open = @ledger.timeline.is_open
  match announcement {
    :begin(_) | :settle if is_open => fail Violation.batch_is_open
    :begin(name) if @ledger.timeline.batches.is_empty() =>
      @start_waiting(Wait { since: now, first_batch: name })
    :begin(name) => @begin(name)
    :settle => @start_waiting(Wait { since: now })
    :end(_) if not is_open => fail Violation.no_batch_is_open
    :end(useful_bytes) => {
      @useful_total = @useful_total.checked_add(useful_bytes) else fail Violation.bad_count
      @ledger.timeline.end(useful_bytes, now)
    }
  }
}

// The workload may just have asked for cleanup that has yet to start, so earlier quiet doesn't
// count.
fn Session.start_waiting(edit self, wait: Wait) {
  require not @ledger.timeline.is_open

  @ledger.timeline.note_activity(wait.since)
  @wait = wait
  @has_waited = false
}

fn Session.begin(edit self, name: Str) {
  require @wait is none

  @ledger.timeline.begin(name)
  @has_waited = false
}

spec fn Session.is_quiet(self, now: Duration) -> Bool {
  now - @ledger.timeline.last_busy >= @patience.quiet
}

spec fn finds_cleanup_at_work(roles: Roles, sample: Sample) -> Bool {
  any reading in sample.threads { reading.is_at_work and roles.is_cleanup(reading.thread) }
}

// The sample ended `now`, and its readings are from any time since it began, `took` earlier.
pub fn Session.observe(edit self, sample: Sample, now: Duration, took: Elapsed) {
  // So quiet only counts from the end of one sample to the start of another.
  spec began = now - took

  // The ledger gets this very sample.
  claim before Ledger.record(_, recorded, at) { recorded == sample and at == now }
  claim Ledger.record called

  // A wait ends once there has been a whole quiet period, or its own time has run out, whatever
  // happened to earlier waits. The session owns up to the second.
  spec has_run_out = old @wait is some(held) and began - held.since >= (old @patience).limit
  claim if succeeds {
    if @is_quiet(began) or has_run_out { @wait is none } else { @wait == old @wait }
  }

  claim if succeeds {
    @has_given_up == (old @has_given_up or (has_run_out and not @is_quiet(began)))
  }

  claim if fails { @wait == old @wait }

  // Nor do the batches count as settled any sooner.
  claim if @ledger.timeline.is_settled and not old @ledger.timeline.is_settled { @is_quiet(began) }
  claim if (old self).owes_a_wait() and not @owes_a_wait() {
    @is_quiet(began) or (has_run_out and @has_given_up)
  }

  // A workload whose `settle` has been answered isn't told to announce it, however the wait ended.
  claim if old @wait is some(held) and held.first_batch is none and @wait is none {
    not @owes_a_wait()
  }

  // Work starts that period over, so an engine that's still working is never called settled.
  claim if succeeds and (old @ledger).shows_work(sample) { @ledger.timeline.last_busy == now }
  claim @ledger.timeline.last_busy == now
    or @ledger.timeline.last_busy == old @ledger.timeline.last_busy
  claim if succeeds and (old @ledger).shows_work(sample) {
    @wait == old @wait or (has_run_out and @has_given_up)
  }

  // Nor is one whose cleanup thread is at work, whatever its counters say. A wait can only give up.
  claim if finds_cleanup_at_work(old @ledger.roles, sample) {
    (old @ledger.timeline.is_settled or not @ledger.timeline.is_settled)
      and (@wait == old @wait or (has_run_out and @has_given_up))
  }

  @ledger.record(sample, now)
  is_cleanup_at_work =
    sample.threads.any(reading => reading.is_at_work and @ledger.roles.is_cleanup(reading.thread))
  is_settled = @ledger.timeline.try_to_settle(now, took, @patience.quiet, is_cleanup_at_work)
  wait = @wait else return
  if not is_settled {
    if now - took - wait.since < @patience.limit { return }
    @has_given_up = true
  }

  @wait = none
  @has_waited = true
  if wait.first_batch is some(name) { @begin(name) }
}
