// Adds up a report's batches by name.
part of report

// The batches that have one name, with the cleanup that no batch of another name overlaps.
pub data NameSection {
  name: Text,
  count: Size,
  useful_bytes: Count?,  // none if one of them never ended
  written: Counters,
  factor: Factor?,
  shares_cleanup: Bool,  // with a batch of another name
  lines: List<Line>,
}

pub data ByName {
  names: List<NameSection>,  // in the order in which they first began
  others: List<Section>,     // the cleanup that several names share, and what's outside the batches
}

pub fn Report.by_name(self) -> ByName {
  sections = @sections.group_by(section => sole_name(@batches, section.batches))
  others = sections.get(none) else []
  var sharing = Set<Text>()
  for at, shares in sharing_in(others, @batches.size) {
    if shares { sharing.add(@batches[at].name) }
  }

  names = @batches.group_by(batch => copy batch.name).map((name, batches) => {
    own = sections.get(name) else panic("every batch has a section")
    add_up(name, batches, own, sharing.has(name), @has_storage_counts)
  })

  ByName { names, others }
}

// The name that all these batches have, if there is one. Cleanup that overlaps several names isn't
// divided among them, since no counter says which caused it.
fn sole_name(batches: [Batch], span: Span?) -> Text? {
  Span { first, last } = try span
  name = batches[first].name
  if batches[first..last + 1].all(batch => batch.name == name) { name } else { none }
}

fn add_up(
  name: Str,
  batches: [Batch],
  sections: [Section],
  shares_cleanup: Bool,
  has_storage_counts: Bool,
) -> NameSection {
  var entries = List<Entry>(), written = Counters {}
  for section in sections {
    written = written.plus(section.written)
    entries.append(section.lines.map(line => Entry {
      batches: section.batches,
      work: line.work,
      role: line.role,
      thread: none,
      written: line.written,
    }))
  }

  // A shared section's useful bytes are its batches' over again, so these don't come from sections.
  useful_bytes = useful_total(batches)
  NameSection {
    name,
    count: batches.size,
    useful_bytes,
    written,
    factor: factor_of(written, useful_bytes, has_storage_counts),
    shares_cleanup,
    lines: by_role(entries, useful_bytes, has_storage_counts),
  }
}
