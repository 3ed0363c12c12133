// Writes a report as JSON, for a script to read. Batches are numbered from 1, as in the tables.
import format { Flat }
import json { Json }
import ./counters { Count, Counters }
import ./factor { Factor }
import ./outcome { Outcome }
import ./report { Grouping, Line, Report, Section }
import ./thread_rows { ThreadRow }

data Document {
  problems: List<Text>,
  cautions: List<Text>,
  has_storage_counts: Bool,
  useful_bytes: Count?,
  measured: Counters,
  factor: Factor?,
  listing: Flat<Listing>,
  shared: List<Item>,
  outside: Counters,
  roles: List<Line>,
  threads: List<ThreadRow>,
  unassigned: Counters,
  process_total: Counters,
}

// The document has one of these lists, and the other is left out.
data Listing { batches: List<Item>? = none, names: List<Item>? = none }

// A section, as any of the lists gives it.
data Item {
  heading: Flat<Heading>,
  useful_bytes: Count?,
  written: Counters,
  factor: Factor?,
  mark: Flat<Mark>,
  roles: List<Line>,
}

// In these two, the fields that don't apply to the section's subject are left out.
data Heading {
  number: Int? = none,
  count: Int? = none,
  name: Text? = none,
  first_batch: Int? = none,
  last_batch: Int? = none,
}

data Mark { shares_cleanup: Bool? }

Document is Json { writes_null = true }
Listing is Json
Item is Json { writes_null = true }
Heading is Json
Mark is Json

pub fn render(outcome: Outcome, grouping: Grouping) -> Text {
  Outcome { report, problems, cautions, command_lines } = outcome
  var own = List<Item>(), shared = List<Item>(), outside = Counters {}
  for section in report.listing(grouping) {
    match section.subject {
      :batch(at) =>
        own.push(item(Heading { number: at + 1, name: report.batches[at].name }, section))
      :entry(name, count) => own.push(item(Heading { count, name }, section))
      :shared(span) => shared.push(
        item(Heading { first_batch: span.first + 1, last_batch: span.last + 1 }, section)
      )
      :outside => outside = section.written
    }
  }

  document = Document {
    problems,
    cautions,
    has_storage_counts: report.has_storage_counts,
    useful_bytes: report.useful_bytes,
    measured: report.measured,
    factor: report.factor,
    listing: Flat(match grouping {
      :by_batch => Listing { batches: own }
      :by_name => Listing { names: own }
    }),
    shared,
    outside,
    roles: report.roles,
    threads: thread_rows.join(report.threads, command_lines),
    unassigned: report.unassigned,
    process_total: report.process_total,
  }

  "{json.encode(document)}\n"
}

fn item(take heading: Heading, section: Section) -> Item {
  Section { subject, useful_bytes, written, factor, shares_cleanup, lines: roles } = section
  mark = Mark { shares_cleanup: if subject is :shared(_) { none } else { shares_cleanup } }
  Item { heading: Flat(heading), useful_bytes, written, factor, mark: Flat(mark), roles }
}
