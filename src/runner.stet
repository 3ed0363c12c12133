// The event loop. It samples the engine at each announcement, and on a timer in between.
import exec
import ./announcements { Violation }
import ./counters { Counters }
import ./ledger { Ledger }
import ./procfs
import ./report { Report }
import ./roles { Roles }
import ./samples { Sample }
import ./session { Patience, Session }
import ./workload { Workload }

pub data Plan { roles: Roles, interval: Duration, patience: Patience, file_system_counts: Bool }

// Each of the `problems` is a reason that the report is incomplete.
pub data Outcome { report: Report, problems: List<Text> }

// Neither the counters of a setuid program nor those of an exiting one can be read. This is how
// long an exit may take, since a large process is slow to free its memory.
const exit_time = 30s

data Unreadable {}

Unreadable is Shown {
  fn text(self) -> LogLine { "the engine's counters can't be read any more" }
}

type Runner {
  workload: Workload,
  session: Session,
  interval: Duration,
  started: MonotonicTime,
  last_sampled: Duration = 0s,
  answered: Size = 0,
  owes_reply: Bool = false,
  problems: List<Text> = [],
}

pub fn measure(command: Command, plan: Plan) -> Outcome {
  var runner = Runner {
    session: Session.new(Ledger.new(plan.roles, total_only(Counters {})), plan.patience),
    workload: Workload.start(command),
    interval: plan.interval,
    started: Clock.monotonic(),
  }

  runner.run() catch e {
    runner.problems.push(match e {
      Violation(violation) => "announcement {runner.answered + 1} was refused: {violation.message}"
      else => "{e}"
    })

    runner.workload.stop()
  }

  session = runner.session
  if session.has_given_up {
    runner.problems.push("cleanup didn't settle within {plan.patience.limit}")
  }

  if session.ledger.timeline.is_open { runner.problems.push("the last batch never ended") }
  if session.ledger.timeline.batches.is_empty() { runner.problems.push("no batch was announced") }
  Outcome {
    report: report.build(session.ledger, runner.now(), plan.file_system_counts),
    problems: runner.problems,
  }
}

fn total_only(total: Counters) -> Sample { Sample { before: total, threads: [], after: total } }

fn Runner.now(self) -> Duration { Clock.monotonic() - @started }

fn Runner.time_to_next_sample(self) -> Duration { max(@last_sampled + @interval - @now(), 0s) }

fn Runner.run(edit self) {
  loop {
    @workload.wait(@time_to_next_sample())

    // Asking this first means that all it sent before it exited is read below.
    has_exited = @workload.has_exited()
    @workload.relay_output()
    announcement = @workload.next_announcement()
    if has_exited or announcement is not none or @time_to_next_sample() == 0s { @sample() }
    if announcement is some(next) {
      @session.announce(next, @now())
      @owes_reply = true
    }

    if @owes_reply and not @session.is_waiting() {
      @workload.reply()
      @owes_reply = false
      @answered += 1
    }

    if has_exited { return @finish() }
  }
}

fn Runner.sample(edit self) {
  match procfs.sample(@workload.pid) {
    some(sample) => @session.observe(sample, @now())
    none => if not @workload.exits_within(exit_time) { fail Unreadable {} }
  }

  @last_sampled = @now()
}

fn Runner.finish(edit self) {
  (ending, total) = @workload.reap()
  match ending {
    :exited(0) => {}
    :exited(code) => @problems.push("the workload exited with code {code}")
    :killed(signal) => @problems.push("the workload was killed by signal {signal}")
    :gone | :timed_out => panic("the workload has exited, and hasn't been waited for")
  }

  @session.observe(total_only(total), @now())
}
