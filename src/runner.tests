// Plays runs to a session, and checks the report and the cautions that come of them.
import ./announcements { Announcement }
import ./counters { Count }
import ./helpers { reading, still, stored }
import ./report { Work }
import ./samples { Reading }

// There's always one thread of each name. When it exits, a new one takes over its id.
table Name  | is_cleanup: Bool {
  main      | false
  worker    | false
  compact   | true
  compact_2 | true
}

type Engine {
  plan: Plan,
  session: Session,
  threads: List<Reading>,
  total: Count = 0,
  now: Duration = 0s,
}

// Its first batch has just begun.
fn Engine.new(cleanup: [Text] = ["compact*"]) -> Engine {
  plan = Plan {
    server_pid: none,
    roles: Roles { cleanup },
    interval: 1s,
    patience: Patience { quiet: 1s, limit: forever },
    file_system_counts: true,
  }

  var engine = Engine {
    plan,
    session: Session.new(Ledger.new(plan.roles, still(stored(0))), plan.patience),
    threads: Name.all.map(name => reading(Int(name), name.name, stored(0))),
  }

  engine.announce(:begin("a"))
  engine
}

fn Engine.write(edit self, name: Name, bytes: Count) {
  edit usage = @threads[Int(name)].usage
  usage.written = usage.written.plus(stored(bytes))
  @total += bytes
}

fn Engine.write_and_exit(edit self, name: Name, bytes: Count) {
  @total += bytes
  start_time = @threads[Int(name)].start_time + 1
  @threads[Int(name)] = reading(Int(name), name.name, stored(0), start_time)
}

fn Engine.sample(edit self) { @session.observe(still(stored(@total), @threads), @now) }

// Time only passes while a reply is held.
fn Engine.announce(edit self, announcement: Announcement) {
  @sample()
  @session.announce(announcement, @now)
  while @session.is_waiting() {
    @now += 1s
    @sample()
  }
}

fn Engine.outcome(self) -> Outcome { conclude(@session, @plan, @now, [], false) }

// The unassigned bytes toward storage in the rows for this kind of work, from one batch to another.
fn Outcome.unassigned(self, work: Work, first: Int, last: Int) -> Int {
  @report.sections
    .filter(section => section.batches is some(span) and (span.first, span.last) == (first, last))
    .flat_map(section => section.lines.filter(line => line.work == work and line.role is none))
    .sum(line => line.written.to_storage)
}

// The figure in each caution about earlier batches' cleanup.
fn Outcome.doubted(self) -> List<Int?> {
  @cautions
    .filter(caution => caution.contains("may be earlier batches' cleanup"))
    .map(caution => caution.cut(' ').0.replace(",", "").to_int())
}

// The threads that exit between two samples, with their last writes, and what the workload then
// does.
data Interval { exits: List<(Name, u8)>, then: Next }
type Next = go_on | begin_batch | settle_and_begin_batch

test "unassigned bytes are cleanup, unknown or doubted just when a plain model says" (
  intervals: List<Interval>,
  has_pattern: Bool,
) {
  var engine = if has_pattern { Engine() } else { Engine(cleanup: []) }
  var unknown: List<Int> = [0], doubted = 0
  var first_unsettled = 0, cleanup = Map<Int, (Int, Int)>()  // by first batch: the last, and bytes
  for interval in intervals {
    for (name, bytes) in interval.exits { engine.write_and_exit(name, bytes) }
    engine.sample()

    batch = unknown.size - 1
    left = interval.exits.sum(((_, bytes)) => Int(bytes))
    if has_pattern and left > 0 and interval.exits.all(((name, _)) => name.is_cleanup) {
      cleanup[first_unsettled] = (batch, (cleanup.get(first_unsettled)?.1 else 0) + left)
    } else {
      unknown[batch] += left
      if has_pattern and first_unsettled < batch { doubted += left }
    }

    if interval.then is :go_on { continue }
    engine.announce(:end(1))
    if interval.then is :settle_and_begin_batch {
      engine.announce(:settle)
      first_unsettled = batch + 1
    }

    engine.announce(:begin("next"))
    unknown.push(0)
  }

  outcome = engine.outcome()
  for batch, bytes in unknown { expect outcome.unassigned(:unknown, batch, batch) == bytes }
  for first, (last, bytes) in cleanup { expect outcome.unassigned(:cleanup, first, last) == bytes }
  expect outcome.doubted() == if doubted > 0 { [some(doubted)] } else { [] }
}

// What's written around one sample. A thread's exit comes before the threads are read, and the main
// thread's writes can hide what it left until a later sample.
data Round { exit: Exit?, before_main_is_read: u8, after_main_is_read: u8 }
data Exit { name: Name, bytes: u8, is_mid_sample: Bool }

fn Engine.play(edit self, round: Round) {
  var before = @total
  if round.exit is some(exit) {
    @write_and_exit(exit.name, exit.bytes)
    if not exit.is_mid_sample { before = @total }
  }

  @write(:main, round.before_main_is_read)
  threads = copy @threads
  @write(:main, round.after_main_is_read)
  @session.observe(Sample { before: stored(before), threads, after: stored(@total) }, @now)
}

fn engine_in_second_batch() -> Engine {
  var engine = Engine()
  engine.announce(:end(1))
  engine.announce(:begin("b"))
  engine
}

test "a batch never pays for unassigned bytes of unsettled batches without a caution" (
  rounds: List<Round>,
) {
  var engine = engine_in_second_batch()
  for round in rounds { engine.play(round) }

  // The run breaks off here, so some bytes are only booked as the report is made.
  outcome = engine.outcome()
  charged = outcome.report.unassigned.to_storage - outcome.unassigned(:cleanup, 0, 1)
  expect outcome.doubted() == if charged > 0 { [some(charged)] } else { [] }
}

test "what cleanup threads left is shared, however late it turns up" (rounds: List<Round>) {
  var engine = engine_in_second_batch(), left = 0
  for round in rounds {
    exit = if round.exit is some(exit) and exit.name.is_cleanup { round.exit } else { none }
    engine.play(Round { ..round, exit })
    left += exit?.bytes else 0
  }

  // Once a sample has accounted for every byte, even one more is somebody else's.
  engine.sample()
  engine.total += 1
  engine.announce(:end(1))
  outcome = engine.outcome()
  expect outcome.unassigned(:cleanup, 0, 1) == left and outcome.unassigned(:unknown, 1, 1) == 1
}

test "late bytes are only cleanup if nothing suggests that another thread wrote them" {
  (other_exits, later, shared) = each((false, 10, 10), (false, 11, 0), (true, 10, 0))
  var engine = engine_in_second_batch()
  exit = Exit { name: :compact, bytes: 0, is_mid_sample: true }
  engine.play(Round { exit, before_main_is_read: 0, after_main_is_read: 10 })
  if other_exits { engine.write_and_exit(:worker, later) } else { engine.total += later }
  engine.sample()
  outcome = engine.outcome()
  expect outcome.unassigned(:cleanup, 0, 1) == shared
  expect outcome.unassigned(:unknown, 1, 1) == later - shared
}
