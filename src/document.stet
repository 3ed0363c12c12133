// Writes a report as JSON, for a script to read. Batches are numbered from 1, as in the tables.
import format { Flat }
import json { Json }
import ./counters { Count, Counters }
import ./factor { Factor }
import ./report { ByName, Line, NameSection, Report, Section }
import ./thread_rows { CommandLines, ThreadRow }

data Document {
  problems: List<Text>,
  cautions: List<Text>,
  has_storage_counts: Bool,
  useful_bytes: Count?,
  measured: Counters,
  factor: Factor?,
  listing: Flat<Listing>,
  shared: List<SharedPart>,
  outside: Counters,
  roles: List<Line>,
  threads: List<ThreadRow>,
  unassigned: Counters,
  process_total: Counters,
}

// The document has one of these lists, and the other is left out.
data Listing { batches: List<BatchPart>? = none, names: List<NamePart>? = none }

data BatchPart {
  number: Int,
  name: Text,
  useful_bytes: Count?,
  written: Counters,
  factor: Factor?,
  shares_cleanup: Bool,
  roles: List<Line>,
}

data NamePart {
  count: Int,
  name: Text,
  useful_bytes: Count?,
  written: Counters,
  factor: Factor?,
  shares_cleanup: Bool,
  roles: List<Line>,
}

data SharedPart {
  first_batch: Int,
  last_batch: Int,
  useful_bytes: Count?,
  written: Counters,
  factor: Factor?,
  roles: List<Line>,
}

Document is Json { writes_null = true }
Listing is Json
BatchPart is Json { writes_null = true }
NamePart is Json { writes_null = true }
SharedPart is Json { writes_null = true }

pub fn render(
  report: Report,
  problems: [Text] = [],
  cautions: [Text] = [],
  command_lines: CommandLines? = none,
  is_by_name: Bool = false,
) -> Text {
  by_name: ByName? = if is_by_name { report.by_name() } else { none }
  sections = by_name?.others else report.sections
  document = Document {
    problems,
    cautions,
    has_storage_counts: report.has_storage_counts,
    useful_bytes: report.useful_bytes,
    measured: report.measured,
    factor: report.factor,
    listing: Flat(match by_name {
      some(added) => Listing { names: added.names.map(name_part) }
      none => Listing { batches: batch_parts(report) }
    }),
    shared: sections.filter_map(shared_part),
    outside: sections.first_where(section => section.batches is none)?.written else Counters {},
    roles: report.roles,
    threads: thread_rows.join(report.threads, command_lines),
    unassigned: report.unassigned,
    process_total: report.process_total,
  }

  "{json.encode(document)}\n"
}

fn batch_parts(report: Report) -> List<BatchPart> {
  sharing = report.batches_that_share()
  report.sections.filter_map(section => {
    Section { batches, useful_bytes, written, factor, lines: roles } = section
    span = try batches
    if span.first != span.last { return none }
    BatchPart {
      number: span.first + 1,
      name: report.batches[span.first].name,
      useful_bytes,
      written,
      factor,
      shares_cleanup: sharing[span.first],
      roles,
    }
  })
}

fn name_part(section: NameSection) -> NamePart {
  NameSection { name, count, useful_bytes, written, factor, shares_cleanup, lines: roles } = section
  NamePart { count, name, useful_bytes, written, factor, shares_cleanup, roles }
}

fn shared_part(section: Section) -> SharedPart? {
  Section { batches, useful_bytes, written, factor, lines: roles } = section
  span = try batches
  if span.first == span.last { return none }
  SharedPart {
    first_batch: span.first + 1,
    last_batch: span.last + 1,
    useful_bytes,
    written,
    factor,
    roles,
  }
}
