// What a run comes to: its report, and what a reader has to know to trust that.
import ./cautions
import ./recording { Recording }
import ./report { Report }
import ./scope { Scope }
import ./thread_rows { CommandLines }

// Each of the `problems` is a reason that the report is incomplete.
pub data Outcome {
  report: Report,
  problems: List<Text>,
  cautions: List<Text>,
  command_lines: CommandLines?,  // none if the engine is one process
}

// The `problems` are those that the run met on its way.
pub fn conclude(
  recording: Recording,
  scope: Scope,
  now: Duration,
  file_system_counts: Bool,
  take problems: List<Text>,
) -> Outcome {
  spec timeline = recording.session.ledger.timeline
  claim result.problems.is_empty()
    == ((old problems).is_empty()
      and not recording.session.has_given_up
      and not timeline.is_open
      and not timeline.batches.is_empty())

  claim identical(result.report, report.build(recording.session.ledger, now, file_system_counts))

  session = recording.session
  if session.has_given_up {
    problems.push("cleanup didn't settle within {session.patience.limit}")
  }

  if session.ledger.timeline.is_open { problems.push("the last batch never ended") }
  if session.ledger.timeline.batches.is_empty() { problems.push("no batch was announced") }
  built = report.build(session.ledger, now, file_system_counts)
  Outcome {
    report: built,
    problems,
    cautions: cautions.find(recording, built, scope).map(caution => caution.message()),
    command_lines: if scope is :family(family) { family.command_lines } else { none },
  }
}
