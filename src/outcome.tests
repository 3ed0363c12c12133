// Plays runs, and checks where bytes that may be cleanup end up, and what's said about them.
import ./census { Sighting, Status }
import ./counters { Count }
import ./family { Family }
import ./helpers { reading, still, stored }
import ./pretend_engine { Name, PretendEngine }
import ./report { Work }
import ./roles { Roles }
import ./samples { ProcessId, Sample }

// The unassigned bytes toward storage in the rows for this kind of work, from one batch to another.
fn Outcome.unassigned(self, work: Work, first: Int, last: Int) -> Int {
  @report.sections
    .filter(section => match section.subject {
      :batch(at) => at == first and at == last
      :shared(span) => span.first == first and span.last == last
      :entry(_, _) | :outside => false
    })
    .flat_map(section => section.lines.filter(line => line.work == work and line.role is none))
    .sum(line => line.written.to_storage)
}

// The figure in each caution about earlier batches' cleanup.
fn Outcome.doubted(self) -> List<Int?> {
  @cautions
    .filter(caution => caution.contains("may be earlier batches' cleanup"))
    .map(caution => caution.cut(' ').0.replace(",", "").to_int())
}

// The threads that exit between two samples, with their last writes, and what the workload then
// does.
data Interval { exits: List<(Name, u8)>, then: Next }
type Next = go_on | begin_batch | settle_and_begin_batch

test "unassigned bytes are cleanup, unknown or doubted just when a plain model says" (
  intervals: List<Interval>,
  has_pattern: Bool,
) {
  var engine = if has_pattern { PretendEngine() } else { PretendEngine(Roles {}) }
  var unknown: List<Int> = [0], doubted = 0
  var first_unsettled = 0, cleanup = Map<Int, (Int, Int)>()  // by first batch: the last, and bytes
  for interval in intervals {
    for (name, bytes) in interval.exits { engine.write_and_exit(name, bytes) }
    engine.sample()

    batch = unknown.size - 1
    left = interval.exits.sum(((_, bytes)) => Int(bytes))
    if has_pattern and left > 0 and interval.exits.all(((name, _)) => name.is_cleanup) {
      cleanup[first_unsettled] = (batch, (cleanup.get(first_unsettled)?.1 else 0) + left)
    } else {
      unknown[batch] += left
      if has_pattern and first_unsettled < batch { doubted += left }
    }

    if interval.then is :go_on { continue }
    engine.announce(:end(1))
    if interval.then is :settle_and_begin_batch {
      engine.announce(:settle)
      first_unsettled = batch + 1
    }

    engine.announce(:begin("next"))
    unknown.push(0)
  }

  outcome = engine.outcome()
  for batch, bytes in unknown { expect outcome.unassigned(:unknown, batch, batch) == bytes }
  for first, (last, bytes) in cleanup { expect outcome.unassigned(:cleanup, first, last) == bytes }
  expect outcome.doubted() == if doubted > 0 { [some(doubted)] } else { [] }
}

// What's written around one sample. A thread's exit comes before the threads are read, and the main
// thread's writes can hide what it left until a later sample.
data Round { exit: Exit?, before_main_is_read: u8, after_main_is_read: u8 }
data Exit { name: Name, bytes: u8, is_mid_sample: Bool }

fn PretendEngine.play(edit self, round: Round) {
  var before = @total
  if round.exit is some(exit) {
    @write_and_exit(exit.name, exit.bytes)
    if not exit.is_mid_sample { before = @total }
  }

  @write(:main, stored(round.before_main_is_read))
  threads = copy @threads
  @write(:main, stored(round.after_main_is_read))
  @recording.observe(Sample { before, threads, after: @total }, @now, took: 0s)
}

fn engine_in_second_batch() -> PretendEngine {
  var engine = PretendEngine()
  engine.announce(:end(1))
  engine.announce(:begin("b"))
  engine
}

test "a batch never pays for unassigned bytes of unsettled batches without a caution" (
  rounds: List<Round>,
) {
  var engine = engine_in_second_batch()
  for round in rounds { engine.play(round) }

  // The run breaks off here, so some bytes are only booked as the report is made.
  outcome = engine.outcome()
  charged = outcome.report.unassigned.to_storage - outcome.unassigned(:cleanup, 0, 1)
  expect outcome.doubted() == if charged > 0 { [some(charged)] } else { [] }
}

test "what cleanup threads left is shared, however late it turns up" (rounds: List<Round>) {
  var engine = engine_in_second_batch(), left = 0
  for round in rounds {
    exit = if round.exit is some(exit) and exit.name.is_cleanup { round.exit } else { none }
    engine.play(Round { ..round, exit })
    left += exit?.bytes else 0
  }

  // Once a sample has accounted for every byte, even one more is somebody else's.
  engine.sample()
  engine.write_unseen(1)
  engine.announce(:end(1))
  outcome = engine.outcome()
  expect outcome.unassigned(:cleanup, 0, 1) == left and outcome.unassigned(:unknown, 1, 1) == 1
}

test "late bytes are only cleanup if nothing suggests that another thread wrote them" {
  (other_exits, later, shared) = each((false, 10, 10), (false, 11, 0), (true, 10, 0))
  var engine = engine_in_second_batch()
  exit = Exit { name: :compact, bytes: 0, is_mid_sample: true }
  engine.play(Round { exit, before_main_is_read: 0, after_main_is_read: 10 })
  if other_exits { engine.write_and_exit(:worker, later) } else { engine.write_unseen(later) }
  engine.sample()
  outcome = engine.outcome()
  expect outcome.unassigned(:cleanup, 0, 1) == shared
  expect outcome.unassigned(:unknown, 1, 1) == later - shared
}

// Every descendant is a shell until it calls exec.
table Program | line: Str      | is_cleanup: Bool {
  sh          | "sh -c script" | false
  dd          | "dd of=table"  | true
  gc          | "gc --all"     | true
  db          | "db serve"     | false
}

// When the first sample to find a descendant does so.
type FirstSeen = as_a_shell_and_running | as_a_shell | running | exited

// It writes a byte as its program, and exits. Nothing waits for it.
data Descendant { program: Program, first_seen: FirstSeen }

const first_process = ProcessId { pid: 1, start_time: 0 }

fn sighting(pid: Int, name: Str, line: Text?, bytes: Count) -> Sighting {
  status = Status {
    start_time: 0,
    parent_pid: 1,
    is_exiting: line is none,
    has_exited: line is none,
  }

  Sighting {
    id: ProcessId { pid, start_time: 0 },
    presence: :there(status, still(stored(bytes), [reading(pid, name, stored(bytes))])),
    command_line: line,
  }
}

fn PretendEngine.take_census(edit self, edit family: Family, take census: List<Sighting>) {
  for edit each in census {
    if not family.known().has(each.id) { each.found_under = first_process }
  }

  @recording.observe(family.advance(census), @now, took: 0s)
}

test "a cleanup program's bytes are never foreground work, whenever the samples find it" (
  descendants: List<Descendant>,
) {
  cleanup: List<Text> = ["cmd:dd *", "gc"]
  roles = Roles { cleanup, has_command_patterns: true }
  var engine = PretendEngine(roles)
  engine.announce(:end(1))
  engine.announce(:begin("b"))

  // The first process writes a byte too, and no sample sees its command line.
  var family = Family.new(first_process, roles, is_before_run: false)
  var census: List<Sighting> = [sighting(1, "main", none, 1)]
  engine.take_census(edit family, census)
  var foreground = 1, unknown = 0
  for at, Descendant { program, first_seen } in descendants {
    pid = at + 2
    is_seen_as_a_shell = first_seen is :as_a_shell | :as_a_shell_and_running
    is_seen_running = first_seen is :running | :as_a_shell_and_running
    if is_seen_as_a_shell {
      engine.take_census(edit family, census + [sighting(pid, "sh", Program.sh.line, 0)])
    }

    if is_seen_running {
      engine.take_census(edit family, census + [sighting(pid, program.name, program.line, 0)])
    }

    census.push(sighting(pid, program.name, none, 1))
    engine.take_census(edit family, census)
    is_line_seen = is_seen_running or (is_seen_as_a_shell and program is :sh)
    if is_line_seen and not program.is_cleanup { foreground += 1 }
    if not is_line_seen and program is not :gc { unknown += 1 }
  }

  outcome = engine.outcome()
  lines = outcome.report.roles
  expect not lines.any(
    line => line.work is :foreground and (line.role == "dd" or line.role == "gc")
  )

  // Nor is any other program's work called cleanup, or doubted if its command line was seen.
  expect [Work.foreground, :unknown, :cleanup].map(
    work => lines.filter(line => line.work == work).sum(line => line.written.to_storage)
  ) == [foreground, unknown, descendants.size + 1 - foreground - unknown]
  expect outcome.doubted() == if unknown > 0 { [some(unknown)] } else { [] }
}
