// Adds up a report's batches by name.
part of report

pub data ByName {
  names: List<Section>,   // their entries, in the order in which they first began
  others: List<Section>,  // the cleanup that several names share, and what's outside the batches
}

pub fn Report.by_name(self) -> ByName {
  // Each name has one entry.
  claim has_each_name_once(result.names, @batches)

  // It's the sum of the batches that have that name, and of the sections that have no other.
  claim every each in result.names { is_sum_of_its_name(each, @batches, @sections) }
  claim every each in result.names { has_factors_of_sums(each, @has_storage_counts) }

  // Its foreground bytes are just its batches'. `build` meets this condition.
  claim if shares_no_foreground(@sections) {
    every each in result.names {
      every role: Text?, counter: Counter {
        shown(each.lines, :foreground, role, counter)
          == foreground_of(entry_name(each), @batches, @sections, role, counter)
      }
    }
  } by {
    own_foreground(result.names, @batches, @sections)
  }

  // The other sections are as they were, and no byte is lost or counted twice.
  claim identical(
    result.others,
    @sections.filter(section => name_of_all(@batches, section.subject) is none),
  )

  claim every counter: Counter {
    result.names.sum(each => each.written.get(counter)) + written_in(result.others, counter)
      == written_in(@sections, counter)
  }

  sections = @sections.group_by(section => sole_name(@batches, section.subject))
  prove every name: Text? {
    identical(
      sections.get(name) else [],
      @sections.filter(section => name_of_all(@batches, section.subject) == name),
    )
  }

  others = sections.get(none) else []
  var sharing = Set<Text>()
  for at, shares in sharing_in(others.map(section => copy section.subject), @batches.size) {
    if shares { sharing.add(@batches[at].name) }
  }

  names = @batches.group_by(batch => copy batch.name).map((name, batches) => {
    own = sections.get(name) else panic("every batch has a section")
    add_up(name, batches, own, sharing.has(name), @has_storage_counts)
  })

  prove has_each_name_once(names, @batches)
  prove every each in names { is_sum_of_its_name(each, @batches, @sections) }
  prove every counter: Counter {
    names.sum(each => each.written.get(counter)) + written_in(others, counter)
      == written_in(@sections, counter)
  } by {
    all_names(names, @batches, @sections, counter)
  }

  ByName { names, others }
}

// The name that all the subject's batches have, if there is one. Cleanup that overlaps several
// names isn't divided among them, since no counter says which caused it.
fn sole_name(batches: [Batch], subject: Subject) -> Text? {
  claim result == name_of_all(batches, subject)

  Span { first, last } = try subject.span()
  name = batches[first].name
  if batches[first..last + 1].all(batch => batch.name == name) { name } else { none }
}

fn add_up(
  name: Str,
  batches: [Batch],
  sections: [Section],
  shares_cleanup: Bool,
  has_storage_counts: Bool,
) -> Section {
  claim entry_name(result) == name and is_sum_of(result, batches, sections)
  claim has_factors_of_sums(result, has_storage_counts)

  var postings = List<Posting>(), written = Counters {}
  for at, section in sections {
    invariant every counter: Counter { written.get(counter) == written_in(sections[..at], counter) }
    invariant every work: Work, role: Text?, counter: Counter {
      held_for(postings, work, role, counter)
        == sections[..at].sum(done => shown(done.lines, work, role, counter))
    }

    written = written.plus(section.written)
    postings.append(section.lines.map(line => Posting {
      subject: section.subject,
      work: line.work,
      role: line.role,
      thread: none,
      written: line.written,
    }))
  }

  // A shared section's useful bytes are its batches' over again, so these don't come from sections.
  useful_bytes = useful_total(batches)
  sum = Group { key: Subject.entry(name, batches.size), postings, written }
  Section.of(sum, useful_bytes, shares_cleanup, has_storage_counts)
}
