import ./announcements { Announcement }
import ./counters { Counters }
import ./family { Family }
import ./helpers { new_recording, one_process, reading, recording_in_batch, still, stored }
import ./pretend_engine { Name, PretendEngine }
import ./report { build }
import ./roles { Roles }
import ./samples { ProcessId, Sample, total_only }
import ./tables

fn Recording.cautions(self, scope: Scope = one_process) -> List<Text> {
  find(self, build(@session.ledger, 1h, true), scope).map(caution => caution.message())
}

// One batch, in which and after which both threads write.
fn recording_with(cleanup: [Text]) -> Recording {
  var recording = recording_in_batch(Roles { cleanup })
  recording.both_wrote(10, 2s)
  recording.announce(:end(1), 2s)
  recording.both_wrote(20, 3s)
  recording
}

fn Recording.both_wrote(edit self, bytes: u8, now: Duration) {
  threads = [reading(1, "main", stored(bytes)), reading(2, "gc-1", stored(bytes))]
  @observe(still(stored(2 * bytes), threads), now, took: 0s)
}

test "there's nothing to point out once a well-described run has settled" {
  var recording = recording_with(["gc*"])
  expect recording.cautions()
    == ["the run ended before cleanup was seen to settle. Announce `settle` before exiting"]
  recording.both_wrote(20, 4s)
  expect recording.cautions() == []
}

test "a run that ends in cleanup that started late is pointed out" {
  var recording = recording_with(["gc*"])
  recording.both_wrote(20, 4s)
  recording.both_wrote(30, 5s)
  expect recording.cautions()
    == ["the run ended before cleanup was seen to settle. Announce `settle` before exiting"]
}

// Each step takes 0.4s, so the quiet period is three steps, and the limit is five if there is one.
type Step = begin_or_end | settle | idle | write

test "a run is said to end early just when a plain model says" (
  steps: List<Step>,
  has_limit: Bool,
) {
  var recording = recording_in_batch(limit: if has_limit { 2s } else { forever })
  var written = 0, is_open = true, is_waiting = false
  var quiet_steps = 0, is_working = true, has_waited = false, asked_at = 0
  for at, step in steps {
    now = 1s + 0.4s * (at + 1)
    if step is :write { (written, is_working) = (written + 1, true) }
    recording.observe(still(stored(written), [reading(1, "main", stored(written))]), now, took: 0s)
    quiet_steps = if step is :write or is_open { 0 } else { quiet_steps + 1 }
    if quiet_steps >= 3 {
      (is_working, has_waited, is_waiting) = (false, has_waited or is_waiting, false)
    }

    // Announcing `settle` again is no advice for a workload whose wait ran out.
    if is_waiting and has_limit and at - asked_at == 5 { (has_waited, is_waiting) = (true, false) }

    if step is :begin_or_end and not is_waiting {
      recording.announce(if is_open { :end(1) } else { :begin("a") }, now)
      (is_open, is_working, has_waited) = (not is_open, true, false)
    } else if step is :settle and not is_waiting and not is_open {
      recording.announce(:settle, now)
      (is_waiting, quiet_steps, has_waited, asked_at) = (true, 0, false, at)
    }

    // What follows the answer to a last `settle` is the engine's shutdown.
    expect recording.cautions().any(caution => caution.starts_with("the run ended before"))
      == (is_working and not has_waited)
  }
}

test "a mistyped pattern is pointed out, and so is the thread that it missed" {
  var recording = recording_with(["gc"])
  recording.both_wrote(20, 4s)
  expect recording.cautions() == [
    "no thread's name matched `gc`. Linux cuts a name to 15 bytes",
    "`gc` wrote both in and between batches. If it only does cleanup, pass --cleanup",
  ]
}

fn Recording.unassigned(self) -> Int {
  @session.ledger.cells
    .filter_map((cell, written) => if cell.thread is none { written } else { none })
    .sum(written => written.to_storage)
}

// What's written around one sample, by threads that exit unseen and by one that stays.
data Round {
  exited_before: u8,
  exited_during: u8,
  before_its_read: u8,
  after_its_read: u8,
  is_announced: Bool,  // a batch begins or ends at this sample
}

test "exited threads' writes are booked before the next announcement, or pointed out" (
  rounds: List<Round>,
) {
  var recording = recording_in_batch(), exited = 0, stayed = 0, most_overdue = 0
  for round in rounds {
    exited += round.exited_before
    (due, before) = (exited, stored(exited + stayed))
    exited += round.exited_during
    stayed += round.before_its_read
    threads = [reading(1, "main", stored(stayed))]
    stayed += round.after_its_read
    recording.observe(Sample { before, threads, after: stored(exited + stayed) }, 1s, took: 0s)
    if round.is_announced {
      next: Announcement = if recording.is_in_batch() { :end(1) } else { :begin("a") }
      recording.announce(next, 1s)
      most_overdue = max(most_overdue, due - recording.unassigned())
    }
  }

  expect most_overdue == 0 or recording.cautions().any(caution => caution.contains("unassigned"))

  // The caution's figure is high enough, and there's none unless some bytes may be misplaced.
  stated = recording.overdue.at_most().to_storage
  expect most_overdue
    <= stated
    <= recording.unassigned() + recording.session.ledger.meter.uncounted().to_storage
  if rounds.all(round => not round.is_announced) { expect stated == 0 }
}

test "a write in the middle of an announcement's sample only matters if it hid another" {
  exited = each(0, 5000)
  var recording = recording_in_batch()
  threads = [reading(1, "main", stored(9000))]
  total = stored(exited + 9500)
  recording.observe(Sample { before: stored(exited), threads, after: total }, 1s, took: 0s)
  recording.announce(:end(1), 1s)
  for now in [2s, 3s] {
    recording.observe(still(total, [reading(1, "main", stored(9500))]), now, took: 0s)
  }

  expect recording.cautions()
    == if exited == 0 {
      []
    } else {
      [
        "the engine was writing as a batch began or ended, so up to 5,000 unassigned bytes in each"
          + " counter may belong to an earlier batch or cleanup",
      ]
    }
}

test "the caution about the disk begins a byte past the margin, and leaves out the setup" (
  setup: (u32, u32, u32),
  bytes: u32,
  call_count: u32,
) {
  (beyond, is_given) = each((0, false), (1_048_576, false), (1_048_577, true))
  var total = Counters { write_calls: setup.0, to_storage: setup.1 }
  var recording = new_recording()
  recording.announce(:begin("a"), 0s)
  for now in [1s, 2s] { recording.observe(total_only(total, setup.2), now, took: 0s) }

  allowed = Int(bytes) + 8192 * Int(call_count)
  total = total.plus(Counters { write_calls: bytes, to_storage: allowed + beyond })
  recording.observe(total_only(total, Int(setup.2) + call_count), 3s, took: 0s)
  recording.announce(:end(1), 3s)
  recording.announce(:begin("b"), 3s)
  figures = "{(allowed + beyond).with_commas()} bytes went toward storage, against an allowance of"
    + " {allowed.with_commas()} for"
  expect recording.cautions()
      .filter(caution => caution.contains("the disk wrote"))
      .map(caution => caution.starts_with(figures))
    == if is_given { [true] } else { [] }
}

test "a pattern that's given to both options gets one caution" {
  roles = Roles { cleanup: ["nothing*"], named: [("x", "nothing*")] }
  recording = new_recording(roles)
  expect recording.cautions()
    == ["no thread's name matched `nothing*`. Linux cuts a name to 15 bytes"]
}

table Pattern | text: Str {
  pool        | "pool*"
  gc          | "gc"
  command     | "cmd:gc"
}

test "each pattern that matched nothing gets one caution, however often it's given" (
  cleanup: List<Pattern>,
  named: List<Pattern>,
  has_command_patterns: Bool,
) {
  roles = Roles {
    cleanup: cleanup.map(pattern => copy pattern.text),
    named: named.map(pattern => ("role", copy pattern.text)),
    has_command_patterns,
  }

  recording = new_recording(roles)
  family = Family.new(ProcessId { pid: 1, start_time: 0 }, roles, is_before_run: false)
  cautions = recording.cautions(:family(family))
  for pattern in Pattern.all {
    expect cautions.count(caution => caution.contains("`{pattern.text}`"))
      == if cleanup.has(pattern) or named.has(pattern) { 1 } else { 0 }
  }
}

// What one batch writes itself, what's cleaned up after it, and whether it's then waited for.
data Played { has_useful_bytes: Bool, own: Writes, cleanup: Writes, settles: Bool }
type Writes = nothing | calls_only | canceled_only | to_storage

fn PretendEngine.write_as(edit self, name: Name, writes: Writes) {
  @write(name, match writes {
    :nothing => Counters {}
    :calls_only => Counters { write_calls: 4096 }
    :canceled_only => Counters { canceled: 4096 }
    :to_storage => Counters { to_storage: 1 }
  })
}

test "the caution counts just the batches that show a factor of zero and share nothing" (
  batches: List<Played>,
  file_system_counts: Bool,
) {
  var engine = PretendEngine()
  for at, batch in batches {
    if at > 0 { engine.announce(:begin("batch {at + 1}")) }
    engine.write_as(:main, batch.own)
    engine.announce(:end(if batch.has_useful_bytes { 4096 } else { 0 }))
    engine.write_as(:compact, batch.cleanup)
    if batch.settles { engine.announce(:settle) } else { engine.sample() }
  }

  // Go by what a reader of the tables sees. The last of a batch's cells is its net factor, unless
  // it's marked as sharing.
  outcome = engine.outcome(file_system_counts)
  free = tables.render(outcome, :by_batch).lines().filter_map(line => match line.words().list() {
    ["1", "a", _, _, "0", _, "0.00", _] => "1 a"
    [number, "batch", _, _, _, "0", _, "0.00", _] => "{number} batch {number}"
    else => none
  })

  expected: List<Text> = if free.first() is some(first) {
    ["{free.size.with_noun("batch", "batches")} sent nothing toward storage (first: `{first}`)"]
  } else {
    []
  }

  expect outcome.cautions
      .filter(caution => caution.contains("dirty"))
      .map(each => copy each.cut(',').0)
    == expected
}
