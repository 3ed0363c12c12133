// The event loop. It samples the engine at each announcement, and on a timer in between.
import error
import exec
import tasks
import ./announcements { Violation }
import ./cautions
import ./census { Sighting }
import ./counters { Counters }
import ./family { Family }
import ./ledger { Ledger }
import ./procfs
import ./recording { Recording }
import ./report { Report }
import ./roles { Roles }
import ./samples { ProcessId, Sample, Usage, total_only }
import ./session { Patience, Session }
import ./stopwatch { Stopwatch }
import ./thread_rows { CommandLines }
import ./workload { Workload }

pub data Plan {
  server_pid: Int?,               // none if the engine is in the workload's own process
  has_descendants: Bool = false,  // whether they're part of the engine
  roles: Roles,
  interval: Duration,
  patience: Patience,
  file_system_counts: Bool,
}

// Each of the `problems` is a reason that the report is incomplete.
pub data Outcome {
  report: Report,
  problems: List<Text>,
  cautions: List<Text>,
  command_lines: CommandLines?,  // none if the engine is one process
}

// Neither the counters of a setuid program nor those of an exiting one can be read. This is how
// long an exit may take, since a large process is slow to free its memory.
const exit_time = 30s

// They can also be hidden for just a moment, as when one of several threads calls exec.
const retry_time = 10ms

// The most samples to add at an announcement. An engine that never pauses is held up for them all.
const most_extra_samples = 9

const unreadable = "the workload's counters can't be read any more"

// An engine that was already running. Its start time tells it from a later process with its id.
data Server { pid: Int, start_time: Int }

type Runner {
  server: Server?,
  family: Family?,  // none if the engine is one process
  workload: Workload,
  recording: Recording,
  interval: Duration,
  stopwatch: Stopwatch,  // the session goes by this
  next_sample: MonotonicTime,
  answered: Size = 0,
  owes_reply: Bool = false,
  has_seen_children: Bool = false,
  is_reaped: Bool = false,
  problems: List<Text> = [],
}

// If the task is canceled, this stops the workload, and reports what it has measured so far.
pub fn measure(command: Command, plan: Plan) -> Outcome {
  // A run that breaks off is reported as incomplete, and so is one that `conclude` finds to be.
  claim if succeeds and Runner.run failed _ { not result.problems.is_empty() }
  claim if succeeds {
    last conclude returned outcome and outcome.problems == result.problems
  }

  if plan.has_descendants and not procfs.lists_children() {
    fail error.other("--children needs /proc/PID/task/TID/children, which this system lacks")
  }

  var server: Server? = none, family: Family? = none, first = total_only(Counters {})
  if plan.server_pid is some(pid) {
    // /proc answers for any thread's id, but a child only names its parent by the process's.
    if procfs.process_of(pid) is some(process) and process != pid {
      fail error.other("{pid} is a thread of process {process}, so pass --pid {process}")
    }

    start_time = procfs.start_time(pid) else fail error.other("there's no process {pid}")
    server = Server { pid, start_time }
    if plan.has_descendants {
      // A child may be missed, or be waited for just after its parent is read. Its past then turns
      // up at a second sample, so the run starts from that.
      family = Family.before_run(ProcessId { pid, start_time }, plan.roles)
      _ = sample_engine(pid, edit family)
    }

    first = sample_engine(pid, edit family)
      else fail error.other("this user may not read the counters of process {pid}")
    if edit family is some(processes) { processes.start_run() }
  }

  var runner = Runner {
    server,
    family,
    recording: Recording.new(Session.new(Ledger.new(plan.roles, first), plan.patience)),
    workload: Workload.start(command),
    interval: plan.interval,
    stopwatch: Stopwatch.new(plan.interval),
    next_sample: Clock.monotonic() + plan.interval,
  }

  if plan.has_descendants and plan.server_pid is none {
    pid = runner.workload.pid
    status = procfs.status(pid) else fail error.other(unreadable)
    runner.family = Family.new(ProcessId { pid, start_time: status.start_time }, plan.roles)
  }

  runner.run() catch e {
    runner.problems.push(match e {
      _ if tasks.is_canceled() => "the run was interrupted"
      Violation(violation) => "announcement {runner.answered + 1} was refused: {violation.message}"
      else => "{e}"
    })

    runner.workload.stop()
  }

  conclude(
    runner.recording, plan, runner.stopwatch.now, runner.problems, runner.has_seen_children,
    runner.family,
  )
}

fn conclude(
  recording: Recording,
  plan: Plan,
  now: Duration,
  take problems: List<Text>,
  has_seen_children: Bool,
  family: Family? = none,
) -> Outcome {
  spec timeline = recording.session.ledger.timeline
  claim result.problems.is_empty()
    == ((old problems).is_empty()
      and not recording.session.has_given_up
      and not timeline.is_open
      and not timeline.batches.is_empty())

  claim identical(
    result.report,
    report.build(recording.session.ledger, now, plan.file_system_counts),
  )

  session = recording.session
  if session.has_given_up {
    problems.push("cleanup didn't settle within {plan.patience.limit}")
  }

  if session.ledger.timeline.is_open { problems.push("the last batch never ended") }
  if session.ledger.timeline.batches.is_empty() { problems.push("no batch was announced") }
  built = report.build(session.ledger, now, plan.file_system_counts)
  Outcome {
    report: built,
    problems,
    cautions: cautions.find(recording, built, has_seen_children, family),
    command_lines: family?.command_lines,
  }
}

fn Runner.time_to_next_sample(self) -> Duration { max(@next_sample - Clock.monotonic(), 0s) }

fn Runner.run(edit self) {
  // The workload isn't let go while it's meant to be waiting for cleanup.
  claim before Workload.reply(_) { last Session.is_waiting returned false }

  loop {
    @workload.wait(@time_to_next_sample())
    @stop_if_canceled()

    // Asking this first means that all it sent before it exited is read below.
    has_exited = @workload.has_exited()
    @workload.relay_output()
    announcement = @workload.next_announcement()
    if has_exited or announcement is not none or @time_to_next_sample() == 0s { @sample() }
    if announcement is some(next) {
      if next is not :settle { @sample_until_all_is_counted() }
      @recording.announce(next, @stopwatch.now)
      @owes_reply = true
    }

    if @owes_reply and not @recording.session.is_waiting() {
      @look_for_children()
      @workload.reply()
      @owes_reply = false
      @answered += 1
    }

    if has_exited { return @finish() }
  }
}

// A child that isn't sampled only counts once it has been waited for. So if one is there when a
// batch begins or ends, or when a wait for cleanup does, they'll be booked late or not at all.
fn Runner.look_for_children(edit self) {
  if edit @family is some(family) { return family.note_boundary() }
  if @has_seen_children or (@server is none and @is_reaped) { return }
  @has_seen_children = procfs.has_children(@server?.pid else @workload.pid)
}

fn Runner.stop_if_canceled(edit self) {
  if not tasks.is_canceled() { return }
  tasks.uncanceled(1s, () => @sample())
  fail error.other("canceled")
}

fn Runner.sample(edit self) {
  @stopwatch.begin_sample()
  if @server is some(server) {
    sample = server.sample(edit @family)
      else fail error.other("the engine exited, so its last writes may be missing")
    @observe(sample)
  } else if not @is_reaped {
    @sample_workload()
  }

  @next_sample = Clock.monotonic() + @interval
}

fn Runner.observe(edit self, sample: Sample) {
  took = @stopwatch.end_sample()
  @recording.observe(sample, @stopwatch.now, took)
}

// A write during a sample can hide what exited threads wrote, which would then be booked on the
// wrong side of the announcement.
fn Runner.sample_until_all_is_counted(edit self) {
  for extra in 0..most_extra_samples {
    // So can a wait for a child, which the sample may have missed altogether.
    may_hide_a_wait = @family is some(family) and (extra == 0 or family.is_in_doubt())
    if @recording.session.ledger.meter.uncounted().is_zero() and not may_hide_a_wait { return }
    @sample()
  }
}

fn Runner.sample_workload(edit self) {
  give_up_at = Clock.monotonic() + exit_time
  loop {
    if sample_engine(@workload.pid, edit @family) is some(sample) { return @observe(sample) }

    // Its last writes have to be booked now, before any announcement that it sent as it exited.
    if @workload.exits_within(retry_time) { return @reap() }
    if tasks.is_canceled() or Clock.monotonic() >= give_up_at { fail error.other(unreadable) }
  }
}

// Returns none if the counters of the engine's first process can't be read.
fn sample_engine(pid: Int, edit family: Family?) -> Sample? {
  edit processes = family else return procfs.sample(pid)
  sightings = procfs.survey(processes.known())
  if sightings[0].presence is :there(_, some(_)) { processes.advance(sightings) } else { none }
}

fn Server.sample(self, edit family: Family?) -> Sample? {
  sample = try sample_engine(@pid, edit family)
  if procfs.start_time(@pid) == @start_time { sample } else { none }
}

fn Runner.finish(edit self) {
  if not @is_reaped { @reap() }
  if @server is not none { @let_server_settle() }
}

fn Runner.reap(edit self) {
  sightings = tasks.uncanceled(forever, () => @survey_before_reaping())
  (ending, total) = tasks.uncanceled(forever, () => @workload.reap())
  @is_reaped = true
  match ending {
    :exited(0) => {}
    :exited(code) => @problems.push("the workload exited with code {code}")
    :killed(signal) => @problems.push("the workload was killed by signal {signal}")
    :gone | :timed_out => panic("the workload has exited, and hasn't been waited for")
  }

  if @server is none { @observe(last_sample(total, sightings, edit @family)) }
}

// The workload's status shows which of its children it waited for, and goes when it's reaped.
fn Runner.survey_before_reaping(self) -> List<Sighting> {
  if @server is none and @family is some(family) { procfs.survey(family.known()) } else { [] }
}

// `total` is the workload's final one.
fn last_sample(total: Usage, take sightings: List<Sighting>, edit family: Family?) -> Sample {
  sample = total_only(total.written, total.call_count)
  edit processes = family else return sample
  :there(status, _) = copy sightings[0].presence else fail error.other(unreadable)
  sightings[0].presence = :there(status, sample)
  processes.advance(sightings)
}

// A server outlives the workload, so it can be waited for without being asked.
fn Runner.let_server_settle(edit self) {
  timeline = @recording.session.ledger.timeline
  if timeline.is_open or timeline.batches.is_empty() { return }
  if not @recording.session.is_waiting() { @recording.announce(:settle, @stopwatch.now) }
  while @recording.session.is_waiting() {
    _ = tasks.sleep(@time_to_next_sample())
    @stop_if_canceled()
    @sample()
  }

  @look_for_children()
}
