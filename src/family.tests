// Measures a model of Linux, whose processes fork, write, exit and wait between any two reads.
import random
import ./census { Kernel, Status, survey }
import ./helpers { reading, still, stored }
import ./meter { Meter }

// `dead` and `added` are the steps of a wait, before and after its parent gets its total.
type Stage = running | exiting | zombie | dead | added | removed

// Its id is its position. Each has one thread that can be seen.
data Modeled {
  parent: Int?,  // none if that's outside the engine
  ignores_children: Bool = false,
  adopts_orphans: Bool = false,
  stage: Stage = :running,
  is_hidden: Bool = false,
  by_thread: Count = 0,
  by_exited_threads: Count = 0,
  own_faults: Count = 1,
  waited_for: List<Int> = [],  // and all that those had waited for
  shown: Count = 0,            // how much of its own writing any total has shown
}

// What may happen in a run, besides forks, writes, exits and waits.
data Habits { loses_children: Bool, hides: Bool, hides_exits: Bool }

type Model {
  habits: Habits,
  rng: random.Rng,
  processes: List<Modeled>,
  pace: Int = 0,  // the most steps between two reads
}

const outside_pid = -1
const first_process = ProcessId { pid: 0, start_time: 0 }

fn Model.new(habits: Habits, seed: u32) -> Model {
  var model = Model { habits, rng: random.new(seed), processes: [] }
  model.fork(none)
  model.processes[0].adopts_orphans = true
  if habits.loses_children { model.processes[0].adopts_orphans = model.rng.below(2) == 0 }
  model
}

fn Model.fork(edit self, parent: Int?) {
  @processes.push(Modeled {
    parent,
    ignores_children: @habits.loses_children and @rng.below(4) == 0,
    adopts_orphans: @rng.below(4) == 0,
  })
}

fn Model.pids(self) -> List<Int> { List.filled_by(@processes.size, pid => Int(pid)) }

fn Model.step(edit self) {
  present = @pids().filter(pid => @processes[pid].stage is not :removed)
  pid = present[@rng.below(present.size)]
  if @processes[pid].stage is not :running { return @go_on_exiting(pid) }
  bytes = Count(@rng.below(4) * @rng.below(30))
  match @rng.below(10) {
    0 | 1 => if present.size < 7 { @fork(pid) }
    2 => if pid > 0 { @go_on_exiting(pid) }
    3 => @processes[pid].by_exited_threads += bytes
    4 => @processes[pid].own_faults += bytes
    5 => @processes[pid].is_hidden = @habits.hides and pid > 0 and not @processes[pid].is_hidden
    else => @processes[pid].by_thread += bytes
  }
}

fn Model.go_on_exiting(edit self, pid: Int) {
  parent = @processes[pid].parent
  is_waited_for = parent is some(found) and not @processes[found].ignores_children
  @processes[pid].stage = match @processes[pid].stage {
    :running => :exiting
    :exiting => {
      // It can't exit in the middle of a wait.
      if @processes.any(each => each.parent == pid and each.stage is :dead | :added) { return }
      var adopter = parent
      while adopter is some(found) and not @processes[found].adopts_orphans {
        adopter = @processes[found].parent
      }

      for edit child in @processes {
        if child.parent == pid { child.parent = adopter }
      }

      :zombie
    }
    :zombie => :dead
    :dead => {
      if is_waited_for and parent is some(found) {
        @processes[found].waited_for += @with_waited(pid)
      }

      :added
    }
    :added | :removed => :removed
  }
}

fn Model.with_waited(self, pid: Int) -> List<Int> { @processes[pid].waited_for + [pid] }

fn Modeled.written(self) -> Count { @by_thread + @by_exited_threads }

fn Model.written(self) -> Int { @processes.sum(each => each.written()) }

// How many of these processes have been removed with no wait within the engine.
fn Model.unwaited(self, pids: Set<Int>) -> Int {
  pids.count(
    pid => @processes[pid].stage is :removed
      and not @processes.any(each => each.waited_for.has(pid))
  )
}

fn Model.shown(self) -> Int { @processes.sum(each => each.shown) }

// Returns whether the process is still there.
fn Model.run_until_read(edit self, pid: Int) -> Bool {
  for _ in 0..@rng.below(@pace + 1) { @step() }
  @processes[pid].stage is not :removed
}

fn Model.read_total(edit self, pid: Int) -> Counters? {
  if not @run_until_read(pid) { return none }
  process = copy @processes[pid]
  if process.is_hidden or (@habits.hides_exits and process.stage is not :running) { return none }
  var total: Count = 0
  for each in @with_waited(pid) {
    @processes[each].shown = @processes[each].written()
    total += @processes[each].written()
  }

  stored(total)
}

Model is Kernel {
  fn status(edit self, pid: Int) -> Status? {
    if not @run_until_read(pid) { return none }
    process = @processes[pid]
    Status {
      start_time: 0,
      parent_pid: process.parent else outside_pid,
      is_exiting: process.stage is not :running,
      has_exited: process.stage is :zombie,
      is_dead: process.stage is :dead | :added,
      own_faults: process.own_faults,
      waited_faults: process.waited_for.sum(each => @processes[each].own_faults),
    }
  }

  fn sample(edit self, pid: Int, _is_first: Bool) -> Sample? {
    before = try @read_total(pid)
    _ = @run_until_read(pid)
    threads = [reading(pid, "{pid}", stored(@processes[pid].by_thread))]
    after = try @read_total(pid)
    Sample { before, threads, after, call_count: after.write_calls }  // Each call writes one byte.
  }

  fn command_line(edit self, _pid: Int) -> Text? { none }

  fn children(edit self, pid: Int) -> Set<Int> {
    _ = @run_until_read(pid)
    Set.of(
      @pids()
        .filter(each => @processes[each].parent == pid and @processes[each].stage is not :removed)
    )
  }
}

type Run {
  model: Model,
  family: Family = Family.new(first_process, Roles {}, is_before_run: false),
  meter: Meter = Meter.new(still(stored(0))) catch _ { panic("new") },
  charged: Map<Int, Int> = Map(),    // by thread
  last_read: Map<Int, Int> = Map(),  // the same
  seen: Set<Int> = Set(),
  call_count: Int = 0,  // the engine's, at the last sample
}

// Returns the engine's total.
fn Run.sample(edit self, pace: Int = 0) -> Int {
  @model.pace = pace
  sample = @family.advance(survey(edit @model, @family.known()))
  expect sample.call_count >= @call_count
  @call_count = sample.call_count
  @seen.extend(@family.known().map(id => id.pid))
  for each in sample.threads {
    if not each.usage.written.is_zero() {
      @last_read[each.thread.id] = each.usage.written.to_storage
    }
  }

  for change in @meter.advance(sample) {
    if change.thread is some(thread) {
      @charged.get_or_insert(thread.id, 0) += change.written.to_storage
    }
  }

  @meter.latest.minus(@meter.start).to_storage
}

// Lets a few things happen, and then samples while more may.
fn Run.go_on(edit self) -> Int {
  for _ in 0..@model.rng.below(12) { @model.step() }
  @sample(@model.rng.below(4))
}

const samples_in_a_run = 60

test "no byte is counted twice, and a thread keeps all that it was seen to write" (
  habits: Habits,
  seed: u32,
) {
  var run = Run { model: Model(habits, seed) }
  for _ in 0..samples_in_a_run {
    total = run.go_on()
    expect run.last_read.values().sum() <= total <= run.model.shown()
    expect run.call_count <= run.model.shown()

    // If one is hidden and then seen again, some of that can be unassigned.
    expect habits.hides or run.charged == run.last_read
  }
}

test "once every descendant has been waited for, the total is the first process's" (
  hides: Bool,
  hides_exits: Bool,
  seed: u32,
) {
  var run = Run { model: Model(Habits { loses_children: false, hides, hides_exits }, seed) }
  for _ in 0..samples_in_a_run { _ = run.go_on() }
  while run.model.processes[1..].any(each => each.stage is not :removed) {
    for pid in 1..run.model.processes.size { run.model.go_on_exiting(pid) }
  }

  expect run.sample() == run.model.written() and run.family.known().size == 1
  expect run.call_count == run.model.written() and run.family.unwaited() == 0
}

test "nothing that was written before the run is counted" (habits: Habits, seed: u32) {
  var model = Model(habits, seed)
  for _ in 0..100 { model.step() }
  past = model.processes.map(each => each.written())
  var family = Family.new(first_process, Roles {}, is_before_run: true)
  _ = family.advance(survey(edit model, family.known()))
  model.pace = 2
  first = family.advance(survey(edit model, family.known()))
  family.start_run()

  var run = Run { model, family, meter: Meter.new(first) }
  for _ in 0..samples_in_a_run {
    total = run.go_on()
    expect max(total, run.call_count - first.call_count) <= run.model.pids()
      .sum(pid => max(run.model.processes[pid].shown - (past.get(pid) else 0), 0))
  }
}

// Takes one step, and samples after it. If it starts an exit or a wait, so it does for each step of
// that.
fn Run.step_and_sample(edit self) -> Int {
  @model.step()
  while @model.processes.find_where(each => each.stage is :exiting | :dead | :added) is some(pid) {
    _ = @sample()
    @model.go_on_exiting(pid)
  }

  @sample()
}

test "if no two waits or exits overlap, all that was shown is counted, and so is each loss" (
  hides_exits: Bool,
  seed: u32,
) {
  var run = Run { model: Model(Habits { loses_children: true, hides: false, hides_exits }, seed) }
  for _ in 0..4 * samples_in_a_run {
    total = run.step_and_sample()
    expect total == run.model.shown() and run.family.lost == run.model.unwaited(run.seen)
    expect run.call_count == total
  }
}
