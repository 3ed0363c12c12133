// Writes a report as tables, for a person to read.
import printf
import unicode
import ./counters { Count, Counters }
import ./factor { Factor }
import ./outcome { Outcome }
import ./report { Grouping, Line, Report, Section, Subject }
import ./thread_rows { CommandLines }

type Row = List<Text>

const counter_titles: Row = ["Write calls", "To storage", "Canceled"]
const factor_titles: Row = ["Factor", "Net"]

pub fn render(outcome: Outcome, grouping: Grouping) -> Text {
  Outcome { report, problems, cautions, command_lines } = outcome
  var top = headline(report)
  for problem in problems { top.add("Incomplete: {problem}.\n") }
  for caution in cautions {
    top.add("Caution: {printf.replace_control_chars(caution)}.\n")
  }

  [top, batch_table(report, grouping), by_role(report), by_thread(report, command_lines)].join("\n")
}

fn headline(report: Report) -> Text {
  factor = report.factor else return "Factor: unavailable, since {why_unavailable(report)}.\n"
  useful = report.useful_bytes else panic("a factor has useful bytes")
  stored = report.measured.to_storage.with_commas()
  batches = report.batches.size.with_noun("batch", "batches")
  """
    Factor: {factor.gross.to_fixed(2)}, or {factor.net.to_fixed(2)} net of canceled writes.
    {stored} bytes went toward storage for {useful.with_commas()} useful bytes, in {batches}.

    """
}

fn why_unavailable(report: Report) -> Str {
  if report.batches.is_empty() { return "no batch was announced" }
  if not report.file_system_counts { return "the file system supplied no storage counts" }
  if not report.has_storage_counts { return "nothing was counted toward storage for any batch" }
  if report.useful_bytes is none { "a batch never ended" } else { "there were no useful bytes" }
}

fn batch_table(report: Report, grouping: Grouping) -> Text {
  titles: Row = ["Batch", "Work", "Role", "Useful"]
  var rows: List<Row> = [titles + counter_titles + factor_titles]
  for section in report.listing(grouping) {
    rows.push(heading(section, report))
    for line in section.lines {
      rows.push(blanks(1) + labels(line) + blanks(1) + figures(line))
    }
  }

  rows.push(total_row(report, 4))
  format(rows, 3)
}

fn heading(section: Section, report: Report) -> Row {
  label = title(section.subject, report)
  if section.subject is :outside { return summary_row(label, 4, section.written) }
  var row: Row = [label, "", "", useful_cell(section.useful_bytes)]
  row += counter_cells(section.written) + factor_cells(section.factor)
  if section.shares_cleanup { row.push("+ shared") }
  row
}

fn title(subject: Subject, report: Report) -> Text {
  match subject {
    :batch(at) => "{at + 1} {report.batches[at].name}"
    :shared(span) => "shared by {span.first + 1}-{span.last + 1}"
    :entry(name, count) => "{name} ({count.with_noun("batch", "batches")})"
    :outside => "outside batches"
  }
}

fn useful_cell(useful_bytes: Count?) -> Text { useful_bytes?.with_commas() else "unknown" }

fn by_role(report: Report) -> Text {
  titles: Row = ["Work", "Role"]
  var rows: List<Row> = [titles + counter_titles + factor_titles]
  for line in report.roles { rows.push(labels(line) + figures(line)) }
  rows.push(total_row(report, 2))
  format(rows, 2)
}

fn by_thread(report: Report, command_lines: CommandLines?) -> Text {
  var titles: Row = ["Thread", "Name", "Role"]
  if command_lines is not none { titles.extend(["Process", "Command line"]) }
  var rows: List<Row> = [titles + counter_titles]
  for line in thread_rows.join(report.threads, command_lines) {
    var names: Row = ["{line.thread.id}", line.thread.name, line.role]
    if line.process_id is some(pid) { names.push("{pid}") }
    if line.command_line is some(command) { names.push(shortened(command)) }
    rows.push(names + counter_cells(line.written))
  }

  rows.push(summary_row("unassigned", titles.size, report.unassigned))
  rows.push(total_row(report, titles.size))
  format(rows, titles.size)
}

const most_command_chars = 60

// A script's line breaks become spaces. The table replaces any other control characters.
fn shortened(command_line: Str) -> Text {
  chars = command_line.char_list()
  is_cut = chars.size > most_command_chars
  var short = ""
  for char in chars.first_items(if is_cut { most_command_chars - 3 } else { most_command_chars }) {
    short.push_char(if char.is_space() { ' ' } else { char })
  }

  if is_cut { short + "..." } else { short }
}

fn labels(line: Line) -> Row { [line.work.name, line.role else "(unassigned)"] }

fn figures(line: Line) -> Row {
  cells = counter_cells(line.written)
  if line.work is :outside { cells } else { cells + factor_cells(line.factor) }
}

fn total_row(report: Report, width: Size) -> Row {
  summary_row("process total", width, report.process_total)
}

// The label takes the first of `width` columns, and the counters follow those.
fn summary_row(label: Str, width: Size, written: Counters) -> Row {
  var row = blanks(width)
  row[0] = label
  row + counter_cells(written)
}

fn counter_cells(written: Counters) -> Row {
  [
    written.write_calls.with_commas(),
    written.to_storage.with_commas(),
    written.canceled.with_commas(),
  ]
}

fn factor_cells(factor: Factor?) -> Row {
  known = factor else return ["unavailable"]
  [known.gross.to_fixed(2), known.net.to_fixed(2)]
}

fn blanks(count: Size) -> Row { List.filled(count, "") }

// The first columns hold words, and the others numbers.
fn format(rows: [Row], word_columns: Size) -> Text {
  alignments = List.filled_by(rows[0].size, at => if at < word_columns {
    unicode.Align.left
  } else {
    unicode.Align.right
  })

  unicode.format_table(rows, alignments)
}
