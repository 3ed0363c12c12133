// Writes a report as JSON, for a script to read. Batches are numbered from 1, as in the tables.
import json { Json }
import ./counters { Count, Counters }
import ./factor { Factor }
import ./report { Line, Report, Section }
import ./thread_rows { CommandLines, ThreadRow }

data Document {
  problems: List<Text>,
  cautions: List<Text>,
  has_storage_counts: Bool,
  useful_bytes: Count?,
  measured: Counters,
  factor: Factor?,
  batches: List<BatchPart> = [],
  shared: List<SharedPart> = [],
  outside: Counters = Counters {},
  roles: List<Line>,
  threads: List<ThreadRow>,
  unassigned: Counters,
  process_total: Counters,
}

data BatchPart {
  number: Int,
  name: Text,
  useful_bytes: Count?,
  written: Counters,
  factor: Factor?,
  shares_cleanup: Bool,
  roles: List<Line>,
}

data SharedPart {
  first_batch: Int,
  last_batch: Int,
  useful_bytes: Count?,
  written: Counters,
  factor: Factor?,
  roles: List<Line>,
}

Document is Json { writes_null = true }
BatchPart is Json { writes_null = true }
SharedPart is Json { writes_null = true }

pub fn render(
  report: Report,
  problems: [Text] = [],
  cautions: [Text] = [],
  command_lines: CommandLines? = none,
) -> Text {
  var document = Document {
    problems,
    cautions,
    has_storage_counts: report.has_storage_counts,
    useful_bytes: report.useful_bytes,
    measured: report.measured,
    factor: report.factor,
    roles: report.roles,
    threads: thread_rows.join(report.threads, command_lines),
    unassigned: report.unassigned,
    process_total: report.process_total,
  }

  sharing = report.batches_that_share()
  for section in report.sections {
    Section { batches, useful_bytes, written, factor, lines: roles } = section
    match batches {
      none => document.outside = written
      some(span) if span.first == span.last => document.batches.push(BatchPart {
        number: span.first + 1,
        name: report.batches[span.first].name,
        useful_bytes,
        written,
        factor,
        shares_cleanup: sharing[span.first],
        roles,
      })
      some(span) => document.shared.push(SharedPart {
        first_batch: span.first + 1,
        last_batch: span.last + 1,
        useful_bytes,
        written,
        factor,
        roles,
      })
    }
  }

  "{json.encode(document)}\n"
}
