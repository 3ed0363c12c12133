import ./counters { Counters }
import ./helpers { new_recording, reading, recording_in_batch, still, stored }
import ./samples { Reading }

const gc = Roles { cleanup: ["gc"] }

fn new_session() -> Session { new_recording(gc, limit: 10s).session }
fn session_in_batch(limit: Duration = 10s) -> Session { recording_in_batch(gc, limit).session }

// Takes a sample in which the cleanup thread has written this much in all.
fn Session.waits_after(edit self, cleaned: Count, now: Duration) -> Bool {
  @observe(still(stored(cleaned), [reading(2, "gc", stored(cleaned))]), now, took: 0s)
  @is_waiting()
}

test "only the first batch waits for the engine to settle" {
  var session = new_session()
  session.announce(:begin("a"), 0s)
  expect session.waits_after(10, 0.5s) and session.waits_after(10, 1.4s)
  expect not session.waits_after(10, 1.5s) and session.ledger.timeline.is_open
  expect session.ledger.cells.all((cell, _) => cell.account is :outside)
  session.announce(:end(5), 2s)
  session.announce(:begin("b"), 2s)
  expect not session.is_waiting() and session.owes_a_wait()
}

test "each write starts the quiet period over" {
  var session = session_in_batch()
  session.announce(:end(5), 1s)
  session.announce(:settle, 1s)
  expect session.waits_after(1, 1.9s)
    and session.waits_after(2, 2.8s)
    and session.waits_after(2, 3.7s)
  expect not session.waits_after(2, 3.8s)
  expect not session.has_given_up and not session.owes_a_wait()
}

test "so does one that lands in the middle of a sample, after its thread was read" {
  landed = each(stored(4096), Counters { canceled: 4096 })
  var session = session_in_batch()
  session.announce(:end(5), 1s)
  session.announce(:settle, 1s)
  threads = [reading(2, "gc", stored(0))]
  session.observe(Sample { before: stored(0), threads, after: landed }, 2s, took: 0s)
  expect session.is_waiting() and session.owes_a_wait()
}

test "quiet from before a request to settle doesn't count" {
  var session = new_session()
  _ = session.waits_after(0, 1m)
  session.announce(:settle, 1m)
  expect session.waits_after(0, 1m + 0.9s)
}

test "a wait for cleanup that never ends is given up" {
  var session = session_in_batch()
  session.announce(:end(5), 1s)
  session.announce(:settle, 1s)
  for second in 2..11 { expect session.waits_after(second, 1s * second) }
  expect not session.waits_after(11, 11s) and session.has_given_up
  expect not session.ledger.timeline.is_settled and not session.owes_a_wait()
}

test "a wait that follows one that was given up still takes a whole quiet period" {
  var session = session_in_batch()
  session.announce(:end(5), 1s)
  session.announce(:settle, 1s)
  expect not session.waits_after(1, 11s) and session.has_given_up
  session.announce(:settle, 11s)
  expect session.waits_after(2, 11.5s) and session.waits_after(2, 12.4s)
  expect not session.waits_after(2, 12.5s) and session.has_given_up
}

// Each step takes 0.4s, so the quiet period is three steps, and the limit is five.
type Step = settle | idle | write | write_mid_sample

test "waits end just when a plain model says" (steps: List<Step>) {
  var session = session_in_batch(limit: 2s)
  session.announce(:end(5), 1s)
  var total: Count = 0
  var last_read: Count = 0
  var quiet_steps = 0
  var waited: Int? = none
  var has_given_up = false
  for at, step in steps {
    now = 1s + 0.4s * (at + 1)
    if step is :write { total += 1 }
    before = total
    if step is :write_mid_sample { total += 1 }
    threads = [reading(2, "gc", stored(before))]
    session.observe(Sample { before: stored(before), threads, after: stored(total) }, now, took: 0s)

    quiet_steps = if total > last_read { 0 } else { quiet_steps + 1 }
    last_read = before
    if waited is some(count) {
      waited = if quiet_steps >= 3 or count + 1 == 5 { none } else { count + 1 }
      if waited is none and quiet_steps < 3 { has_given_up = true }
    }

    expect session.is_waiting() == (waited is not none) and session.has_given_up == has_given_up
    if step is :settle and waited is none {
      session.announce(:settle, now)
      (waited, quiet_steps) = (0, 0)
    }
  }
}

// Some time, in which the program may be held up and the engine may write without a rest.
data Stretch { centiseconds: u8, is_busy: Bool }
data Sampling { before_it: Stretch, before_its_read: Stretch, after_its_read: Stretch }

data Truth { now: Duration, quiet_since: Duration, written: Count = 0 }

fn Truth.pass(edit self, stretch: Stretch) {
  @now += 10ms * stretch.centiseconds
  if stretch.is_busy { (@written, @quiet_since) = (@written + 1, @now) }
}

test "a wait only ends after the engine really was quiet, however long the samples take" (
  samplings: List<Sampling>,
) {
  var session = session_in_batch(limit: forever)
  session.announce(:end(5), 1s)
  session.announce(:settle, 1s)
  var truth = Truth { now: 1s, quiet_since: 1s }, last_read = 0, last_found_busy = 1s
  for sampling in samplings {
    truth.pass(sampling.before_it)
    began = truth.now
    truth.pass(sampling.before_its_read)
    Truth { now: read_at, quiet_since, written } = truth
    truth.pass(sampling.after_its_read)
    sample = still(stored(written), [reading(2, "gc", stored(written))])
    session.observe(sample, truth.now, truth.now - began)
    if not session.is_waiting() {
      expect read_at - quiet_since >= 1s
      return
    }

    // Nor does it go on once the samples show that.
    if written > last_read { (last_read, last_found_busy) = (written, truth.now) }
    expect began - last_found_busy < 1s
  }
}

// Which threads a sample finds at work, and whether the workload then asks to settle.
data Look { cleanup_works: Bool, other_works: Bool, asks: Bool }

fn Session.look(edit self, look: Look, now: Duration) {
  threads = [
    Reading { ..reading(2, "gc", stored(0)), is_at_work: look.cleanup_works },
    Reading { ..reading(3, "worker", stored(0)), is_at_work: look.other_works },
  ]

  @observe(still(stored(0), threads), now, took: 0s)
}

// The quiet period is three looks, and the limit is eight.
test "threads that compute hold up settling just when a plain model says" (looks: List<Look>) {
  var session = session_in_batch(limit: 3s)
  session.announce(:end(5), 1s)
  var quiet_looks = 0, is_settled = false, has_given_up = false
  var waited: Int? = none
  for at, look in looks {
    now = 1s + 0.4s * (at + 1)
    session.look(look, now)

    quiet_looks += 1
    if quiet_looks >= 3 and look.cleanup_works { quiet_looks = 0 }
    if quiet_looks >= 3 { (is_settled, waited) = (true, none) }
    if waited == 7 { (has_given_up, waited) = (true, none) }
    waited = waited.map(count => count + 1)

    expect session.is_waiting() == (waited is not none) and session.has_given_up == has_given_up
    expect session.ledger.timeline.is_settled == is_settled
    if look.asks and waited is none {
      session.announce(:settle, now)
      (waited, quiet_looks) = (0, 0)
    }
  }
}

test "the first batch waits for a cleanup thread that's at work, and then a whole quiet period" {
  var session = new_session()
  session.announce(:begin("a"), 0s)
  session.look(Look { cleanup_works: true, other_works: false, asks: false }, 1s)
  expect session.is_waiting() and session.waits_after(0, 1.9s)
  expect not session.waits_after(0, 2s) and session.ledger.timeline.is_open
}

test "announcements out of turn are refused" {
  var session = session_in_batch()
  expect session.announce(each(:begin("b"), :settle), 1s) fails Violation.batch_is_open
  session.announce(:end(5), 1s)
  expect session.announce(:end(5), 1s) fails Violation.no_batch_is_open
  session.announce(:settle, 1s)
  expect session.announce(:begin("b"), 1s) fails Violation.did_not_wait
}

test "useful bytes that can't be added up are refused" {
  var session = session_in_batch()
  session.announce(:end(Int.max_value()), 1s)
  session.announce(:begin("b"), 1s)
  expect session.announce(:end(1), 1s) fails Violation.bad_count
}
