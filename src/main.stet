// bytes-asked --data FOLDER [OPTIONS] PROGRAM [ARGUMENT...]
import cli
import exec
import io
import sockets
import ./document
import ./outcome { Outcome }
import ./probe
import ./report { Grouping }
import ./roles { Roles }
import ./runner { Plan }
import ./session { Patience }
import ./tables

// Runs a workload, and reports how much storage writing each useful byte caused. The workload sends
// `begin NAME`, `end USEFUL_BYTES` and `settle` on descriptor 3, and reads a line after each.
data Options {
  data: cli.File,             // the folder that the engine writes to
  pid: Pid?,                  // sample this process, if the engine isn't in the workload
  children: Bool,             // measure the engine's descendants too
  cleanup: List<Text>,        // threads that only do cleanup, by name or cmd:LINE, with * and ?
  role: List<(Text, Text)>,   // report the matching threads as one role
  interval: Period = 50ms,    // the time between samples
  quiet: Period = 1s,         // how long the engine has to be quiet to have settled
  settle_limit: Period = 5m,  // how long to wait for that
  by_name: Bool,              // add up the batches that have the same name
  json: Bool,                 // print JSON in place of tables
  program: cli.Setting,
  arguments: cli.Rest,
} where quiet <= settle_limit, "--quiet is longer than --settle-limit"

type Pid = Int where it > 0
type Period = Duration where it > 0s, "has to be longer than 0s"

Options is cli.Cli {
  data as "--data FOLDER"
  pid as "--pid PID"
  cleanup as "--cleanup PATTERN"
  role as "--role ROLE=PATTERN"
  program as "PROGRAM"
  arguments as "ARGUMENT"
}

// Time enough to stop the workload, and to add up what was measured.
const signal_grace = 30s

fn measure(options: Options) -> Outcome {
  plan = Plan {
    server_pid: options.pid,
    has_descendants: options.children,
    roles: Roles {
      named: options.role,
      cleanup: options.cleanup,
      has_command_patterns: options.children,
    },
    interval: options.interval,
    patience: Patience { quiet: options.quiet, limit: options.settle_limit },
    file_system_counts: probe.counts_storage(options.data.path()),
  }

  runner.measure(exec.any_program(options.program.setting(), options.arguments.texts()), plan)
}

fn main() -> u8 {
  // An incomplete report never ends in success.
  claim if result == 0 {
    every runner.measure returned outcome { outcome.problems.is_empty() }
  }

  options = cli.read<Options>("bytes-asked") catch e { return cli.report(e) }
  (outcome, received) = sockets.until_signal(
    [:int, :term, :hup],
    signal_grace,
    () => measure(options),
  ) catch e {
    return io.report(2, "bytes-asked: {e}")
  }

  grouping: Grouping = if options.by_name { :by_name } else { :by_batch }
  text = if options.json {
    document.render(outcome, grouping)
  } else {
    tables.render(outcome, grouping)
  }

  io.write_stdout(text) catch e { return io.report(3, "bytes-asked: the report was lost: {e}") }

  if received is some(signal) { Signals.exit_with_signal(signal) }
  if outcome.problems.is_empty() { 0 } else { 1 }
}
