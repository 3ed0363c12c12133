// Plays runs to a session, and checks the report and the cautions that come of them.
import ./announcements { Announcement }
import ./census { Sighting, Status }
import ./counters { Count }
import ./family { Family }
import ./helpers { new_recording, one_process, reading, still, stored }
import ./report { Work }
import ./samples { ProcessId, Reading }
import ./tables

// There's always one thread of each name. When it exits, a new one takes over its id.
table Name  | is_cleanup: Bool {
  main      | false
  worker    | false
  compact   | true
  compact_2 | true
}

type PretendEngine {
  plan: Plan,
  recording: Recording,
  threads: List<Reading>,
  total: Counters = Counters {},
  now: Duration = 0s,
}

// Its first batch has just begun.
fn PretendEngine.new(roles: Roles = Roles { cleanup: ["compact*"] }) -> PretendEngine {
  plan = Plan {
    server_pid: none,
    has_descendants: false,
    roles,
    interval: 1s,
    patience: Patience { quiet: 1s, limit: forever },
    file_system_counts: true,
  }

  var engine = PretendEngine {
    plan,
    recording: new_recording(roles),
    threads: Name.all.map(name => reading(Int(name), name.name, stored(0))),
  }

  engine.announce(:begin("a"))
  engine
}

fn PretendEngine.write(edit self, name: Name, written: Counters) {
  edit usage = @threads[Int(name)].usage
  usage.written = usage.written.plus(written)
  @total = @total.plus(written)
}

fn PretendEngine.write_unseen(edit self, bytes: Count) { @total = @total.plus(stored(bytes)) }

fn PretendEngine.write_and_exit(edit self, name: Name, bytes: Count) {
  @write_unseen(bytes)
  start_time = @threads[Int(name)].start_time + 1
  @threads[Int(name)] = reading(Int(name), name.name, stored(0), start_time)
}

fn PretendEngine.sample(edit self) { @recording.observe(still(@total, @threads), @now, took: 0s) }

// Time only passes while a reply is held.
fn PretendEngine.announce(edit self, announcement: Announcement) {
  @sample()
  @recording.announce(announcement, @now)
  while @recording.session.is_waiting() {
    @now += 1s
    @sample()
  }
}

fn PretendEngine.outcome(self) -> Outcome { conclude(@recording, one_process, @plan, @now, []) }

// The unassigned bytes toward storage in the rows for this kind of work, from one batch to another.
fn Outcome.unassigned(self, work: Work, first: Int, last: Int) -> Int {
  @report.sections
    .filter(section => section.batches is some(span) and (span.first, span.last) == (first, last))
    .flat_map(section => section.lines.filter(line => line.work == work and line.role is none))
    .sum(line => line.written.to_storage)
}

// The figure in each caution about earlier batches' cleanup.
fn Outcome.doubted(self) -> List<Int?> {
  @cautions
    .filter(caution => caution.contains("may be earlier batches' cleanup"))
    .map(caution => caution.cut(' ').0.replace(",", "").to_int())
}

// The threads that exit between two samples, with their last writes, and what the workload then
// does.
data Interval { exits: List<(Name, u8)>, then: Next }
type Next = go_on | begin_batch | settle_and_begin_batch

test "unassigned bytes are cleanup, unknown or doubted just when a plain model says" (
  intervals: List<Interval>,
  has_pattern: Bool,
) {
  var engine = if has_pattern { PretendEngine() } else { PretendEngine(Roles {}) }
  var unknown: List<Int> = [0], doubted = 0
  var first_unsettled = 0, cleanup = Map<Int, (Int, Int)>()  // by first batch: the last, and bytes
  for interval in intervals {
    for (name, bytes) in interval.exits { engine.write_and_exit(name, bytes) }
    engine.sample()

    batch = unknown.size - 1
    left = interval.exits.sum(((_, bytes)) => Int(bytes))
    if has_pattern and left > 0 and interval.exits.all(((name, _)) => name.is_cleanup) {
      cleanup[first_unsettled] = (batch, (cleanup.get(first_unsettled)?.1 else 0) + left)
    } else {
      unknown[batch] += left
      if has_pattern and first_unsettled < batch { doubted += left }
    }

    if interval.then is :go_on { continue }
    engine.announce(:end(1))
    if interval.then is :settle_and_begin_batch {
      engine.announce(:settle)
      first_unsettled = batch + 1
    }

    engine.announce(:begin("next"))
    unknown.push(0)
  }

  outcome = engine.outcome()
  for batch, bytes in unknown { expect outcome.unassigned(:unknown, batch, batch) == bytes }
  for first, (last, bytes) in cleanup { expect outcome.unassigned(:cleanup, first, last) == bytes }
  expect outcome.doubted() == if doubted > 0 { [some(doubted)] } else { [] }
}

// What's written around one sample. A thread's exit comes before the threads are read, and the main
// thread's writes can hide what it left until a later sample.
data Round { exit: Exit?, before_main_is_read: u8, after_main_is_read: u8 }
data Exit { name: Name, bytes: u8, is_mid_sample: Bool }

fn PretendEngine.play(edit self, round: Round) {
  var before = @total
  if round.exit is some(exit) {
    @write_and_exit(exit.name, exit.bytes)
    if not exit.is_mid_sample { before = @total }
  }

  @write(:main, stored(round.before_main_is_read))
  threads = copy @threads
  @write(:main, stored(round.after_main_is_read))
  @recording.observe(Sample { before, threads, after: @total }, @now, took: 0s)
}

fn engine_in_second_batch() -> PretendEngine {
  var engine = PretendEngine()
  engine.announce(:end(1))
  engine.announce(:begin("b"))
  engine
}

test "a batch never pays for unassigned bytes of unsettled batches without a caution" (
  rounds: List<Round>,
) {
  var engine = engine_in_second_batch()
  for round in rounds { engine.play(round) }

  // The run breaks off here, so some bytes are only booked as the report is made.
  outcome = engine.outcome()
  charged = outcome.report.unassigned.to_storage - outcome.unassigned(:cleanup, 0, 1)
  expect outcome.doubted() == if charged > 0 { [some(charged)] } else { [] }
}

test "what cleanup threads left is shared, however late it turns up" (rounds: List<Round>) {
  var engine = engine_in_second_batch(), left = 0
  for round in rounds {
    exit = if round.exit is some(exit) and exit.name.is_cleanup { round.exit } else { none }
    engine.play(Round { ..round, exit })
    left += exit?.bytes else 0
  }

  // Once a sample has accounted for every byte, even one more is somebody else's.
  engine.sample()
  engine.write_unseen(1)
  engine.announce(:end(1))
  outcome = engine.outcome()
  expect outcome.unassigned(:cleanup, 0, 1) == left and outcome.unassigned(:unknown, 1, 1) == 1
}

test "late bytes are only cleanup if nothing suggests that another thread wrote them" {
  (other_exits, later, shared) = each((false, 10, 10), (false, 11, 0), (true, 10, 0))
  var engine = engine_in_second_batch()
  exit = Exit { name: :compact, bytes: 0, is_mid_sample: true }
  engine.play(Round { exit, before_main_is_read: 0, after_main_is_read: 10 })
  if other_exits { engine.write_and_exit(:worker, later) } else { engine.write_unseen(later) }
  engine.sample()
  outcome = engine.outcome()
  expect outcome.unassigned(:cleanup, 0, 1) == shared
  expect outcome.unassigned(:unknown, 1, 1) == later - shared
}

// What one batch writes itself, what's cleaned up after it, and whether it's then waited for.
data Played { has_useful_bytes: Bool, own: Writes, cleanup: Writes, settles: Bool }
type Writes = nothing | calls_only | canceled_only | to_storage

fn PretendEngine.write_as(edit self, name: Name, writes: Writes) {
  @write(name, match writes {
    :nothing => Counters {}
    :calls_only => Counters { write_calls: 4096 }
    :canceled_only => Counters { canceled: 4096 }
    :to_storage => Counters { to_storage: 1 }
  })
}

test "the caution counts just the batches that show a factor of zero and share nothing" (
  batches: List<Played>,
  file_system_counts: Bool,
) {
  var engine = PretendEngine()
  engine.plan.file_system_counts = file_system_counts
  for at, batch in batches {
    if at > 0 { engine.announce(:begin("batch {at + 1}")) }
    engine.write_as(:main, batch.own)
    engine.announce(:end(if batch.has_useful_bytes { 4096 } else { 0 }))
    engine.write_as(:compact, batch.cleanup)
    if batch.settles { engine.announce(:settle) } else { engine.sample() }
  }

  // Go by what a reader of the tables sees. The last of a batch's cells is its net factor, unless
  // it's marked as sharing.
  outcome = engine.outcome()
  free = tables.render(outcome.report).lines().filter_map(line => match line.words().list() {
    ["1", "a", _, _, "0", _, "0.00", _] => "1 a"
    [number, "batch", _, _, _, "0", _, "0.00", _] => "{number} batch {number}"
    else => none
  })

  expected: List<Text> = if free.first() is some(first) {
    ["{free.size.with_noun("batch", "batches")} sent nothing toward storage (first: `{first}`)"]
  } else {
    []
  }

  expect outcome.cautions
      .filter(caution => caution.contains("dirty"))
      .map(each => copy each.cut(',').0)
    == expected
}

// Every descendant is a shell until it calls exec.
table Program | line: Str      | is_cleanup: Bool {
  sh          | "sh -c script" | false
  dd          | "dd of=table"  | true
  gc          | "gc --all"     | true
  db          | "db serve"     | false
}

// When the first sample to find a descendant does so.
type FirstSeen = as_a_shell_and_running | as_a_shell | running | exited

// It writes a byte as its program, and exits. Nothing waits for it.
data Descendant { program: Program, first_seen: FirstSeen }

const first_process = ProcessId { pid: 1, start_time: 0 }

fn sighting(pid: Int, name: Str, line: Text?, bytes: Count) -> Sighting {
  status = Status {
    start_time: 0,
    parent_pid: 1,
    is_exiting: line is none,
    has_exited: line is none,
  }

  Sighting {
    id: ProcessId { pid, start_time: 0 },
    presence: :there(status, still(stored(bytes), [reading(pid, name, stored(bytes))])),
    command_line: line,
  }
}

fn PretendEngine.take_census(edit self, edit family: Family, take census: List<Sighting>) {
  for edit each in census {
    if not family.known().has(each.id) { each.found_under = first_process }
  }

  @recording.observe(family.advance(census), @now, took: 0s)
}

test "a cleanup program's bytes are never foreground work, whenever the samples find it" (
  descendants: List<Descendant>,
) {
  cleanup: List<Text> = ["cmd:dd *", "gc"]
  var engine = PretendEngine(Roles { cleanup, has_command_patterns: true })
  engine.announce(:end(1))
  engine.announce(:begin("b"))

  // The first process writes a byte too, and no sample sees its command line.
  var family = Family.new(first_process, engine.plan.roles, is_before_run: false)
  var census: List<Sighting> = [sighting(1, "main", none, 1)]
  engine.take_census(edit family, census)
  var foreground = 1, unknown = 0
  for at, Descendant { program, first_seen } in descendants {
    pid = at + 2
    is_seen_as_a_shell = first_seen is :as_a_shell | :as_a_shell_and_running
    is_seen_running = first_seen is :running | :as_a_shell_and_running
    if is_seen_as_a_shell {
      engine.take_census(edit family, census + [sighting(pid, "sh", Program.sh.line, 0)])
    }

    if is_seen_running {
      engine.take_census(edit family, census + [sighting(pid, program.name, program.line, 0)])
    }

    census.push(sighting(pid, program.name, none, 1))
    engine.take_census(edit family, census)
    is_line_seen = is_seen_running or (is_seen_as_a_shell and program is :sh)
    if is_line_seen and not program.is_cleanup { foreground += 1 }
    if not is_line_seen and program is not :gc { unknown += 1 }
  }

  outcome = engine.outcome()
  lines = outcome.report.roles
  expect not lines.any(
    line => line.work is :foreground and (line.role == "dd" or line.role == "gc")
  )

  // Nor is any other program's work called cleanup, or doubted if its command line was seen.
  expect [Work.foreground, :unknown, :cleanup].map(
    work => lines.filter(line => line.work == work).sum(line => line.written.to_storage)
  ) == [foreground, unknown, descendants.size + 1 - foreground - unknown]
  expect outcome.doubted() == if unknown > 0 { [some(unknown)] } else { [] }
}
