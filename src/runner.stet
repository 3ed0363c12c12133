// The event loop. It samples the engine at each announcement, and on a timer in between.
import error
import exec
import tasks
import ./announcements { Violation }
import ./counters { Counters }
import ./engine { Engine }
import ./ledger { Ledger }
import ./outcome { Outcome, conclude }
import ./procfs
import ./recording { Recording }
import ./roles { Roles }
import ./samples { Sample, total_only }
import ./session { Patience, Session }
import ./stopwatch { Stopwatch }
import ./workload { Workload }

pub data Plan {
  server_pid: Int?,       // none if the engine is in the workload's own process
  has_descendants: Bool,  // whether they're part of the engine
  roles: Roles,
  interval: Duration,
  patience: Patience,
  file_system_counts: Bool,
}

// The most samples to add at an announcement. An engine that never pauses is held up for them all.
const most_extra_samples = 9

type Runner {
  engine: Engine,
  workload: Workload,
  recording: Recording,
  interval: Duration,
  stopwatch: Stopwatch,  // the session goes by this
  next_sample: MonotonicTime,
  answered: Size = 0,
  owes_reply: Bool = false,
}

// If the task is canceled, this stops the workload, and reports what it has measured so far.
pub fn measure(command: Command, plan: Plan) -> Outcome {
  // A run that breaks off is reported as incomplete, and so is one that `conclude` finds to be.
  claim if succeeds and Runner.run failed _ { not result.problems.is_empty() }
  claim if succeeds {
    last conclude returned outcome and outcome.problems == result.problems
  }

  var runner = Runner.start(command, plan)
  problems = runner.run_or_break_off()
  now = runner.stopwatch.now
  conclude(runner.recording, runner.engine.scope, now, plan.file_system_counts, problems)
}

fn Runner.start(command: Command, plan: Plan) -> Runner {
  Plan { server_pid, has_descendants, roles, interval, patience, .. } = plan
  if has_descendants and not procfs.lists_children() {
    fail error.other("--children needs /proc/PID/task/TID/children, which this system lacks")
  }

  (engine, first, workload) = match server_pid {
    some(pid) => {
      (server, sample) = Engine.in_server(pid, has_descendants, roles)
      (server, sample, Workload.start(command))
    }
    none => {
      started = Workload.start(command)
      (Engine.in_workload(started, has_descendants, roles), total_only(Counters {}), started)
    }
  }

  Runner {
    engine,
    workload,
    recording: Recording.new(Session.new(Ledger.new(roles, first), patience)),
    interval,
    stopwatch: Stopwatch.new(interval),
    next_sample: Clock.monotonic() + interval,
  }
}

// Returns what went wrong, in the order in which it did.
fn Runner.run_or_break_off(edit self) -> List<Text> {
  var reasons = List<Text>()
  @run() catch e {
    reasons.push(match e {
      _ if tasks.is_canceled() => "the run was interrupted"
      Violation(violation) => "announcement {@answered + 1} was refused: {violation.message}"
      else => "{e}"
    })

    @workload.stop()
  }

  if @workload.failure() is some(failure) { reasons.insert(0, failure) }
  reasons
}

fn Runner.time_to_next_sample(self) -> Duration { max(@next_sample - Clock.monotonic(), 0s) }

fn Runner.run(edit self) {
  // The workload isn't let go while it's meant to be waiting for cleanup.
  claim before Workload.reply(_) { last Session.is_waiting returned false }

  loop {
    @workload.wait(@time_to_next_sample())
    @stop_if_canceled()

    // Asking this first means that all it sent before it exited is read below.
    has_exited = @workload.has_exited()
    @workload.relay_output()
    announcement = @workload.next_announcement()
    if has_exited or announcement is not none or @time_to_next_sample() == 0s { @sample() }
    if announcement is some(next) {
      if next is not :settle { @sample_until_all_is_counted() }
      @recording.announce(next, @stopwatch.now)
      @owes_reply = true
    }

    if @owes_reply and not @recording.session.is_waiting() {
      @engine.scope.note_boundary()
      @workload.reply()
      @owes_reply = false
      @answered += 1
    }

    if has_exited { return @finish() }
  }
}

fn Runner.stop_if_canceled(edit self) {
  if not tasks.is_canceled() { return }
  tasks.uncanceled(1s, () => @sample())
  fail error.other("canceled")
}

fn Runner.sample(edit self) {
  @stopwatch.begin_sample()
  if @engine.sample(edit @workload) is some(sample) { @observe(sample) }
  @next_sample = Clock.monotonic() + @interval
}

fn Runner.observe(edit self, sample: Sample) {
  took = @stopwatch.end_sample()
  @recording.observe(sample, @stopwatch.now, took)
}

// A write during a sample can hide what exited threads wrote, which would then be booked on the
// wrong side of the announcement.
fn Runner.sample_until_all_is_counted(edit self) {
  for extra in 0..most_extra_samples {
    // So can a wait for a child.
    may_hide_a_wait = @engine.scope.may_hide_a_wait(is_only_sample: extra == 0)
    if @recording.session.ledger.meter.uncounted().is_zero() and not may_hide_a_wait { return }
    @sample()
  }
}

// Call this once the workload has exited.
fn Runner.finish(edit self) {
  match @engine.home {
    :workload => if not @workload.is_reaped() { @observe(@engine.reap(edit @workload)) }
    :server(_) => {
      _ = @workload.reap()
      @let_server_settle()
    }
  }
}

// A server outlives the workload, so it can be waited for without being asked.
fn Runner.let_server_settle(edit self) {
  timeline = @recording.session.ledger.timeline
  if timeline.is_open or timeline.batches.is_empty() { return }
  if not @recording.session.is_waiting() { @recording.announce(:settle, @stopwatch.now) }
  while @recording.session.is_waiting() {
    _ = tasks.sleep(@time_to_next_sample())
    @stop_if_canceled()
    @sample()
  }

  @engine.scope.note_boundary()
}
