// The terms in which `build` and `by_name` say what's in a report.
part of report

// The bytes in some of the threads' rows.
spec fn listed(lines: [ThreadLine], is_wanted: fn(Thread) -> Bool, counter: Counter) -> Int {
  lines.sum(line => if is_wanted(line.thread) { line.written.get(counter) } else { 0 })
}

// Whether an account's bytes belong in the section for this subject.
spec fn belongs(spells: [Span], account: Account, subject: Subject) -> Bool {
  match account {
    :outside => subject is :outside
    :during(at) => subject == :batch(at)
    :cleanup(spell) => spells.get(spell) is some(span) and is_for_spell(subject, span)
  }
}

// A batch's own section only has the cleanup of a spell that no other batch is in.
spec fn is_for_spell(subject: Subject, spell: Span) -> Bool {
  match subject {
    :batch(at) => spell.first == at and spell.last == at
    :shared(span) => span == spell
    :entry(_, _) | :outside => false
  }
}

// Whether each batch has a section, and no two sections are for the same subject.
spec fn is_complete(sections: [Section], batches: [Batch]) -> Bool {
  every at in 0..batches.size {
    any section in sections { section.subject == :batch(at) }
  }
    and every j in 0..sections.size {
      every i in 0..j { sections[i].subject != sections[j].subject }
    }
}

spec fn is_foreground(roles: Roles, cell: Cell) -> Bool {
  cell.account is :during(_) and cell.thread is some(thread) and not roles.may_be_cleanup(thread)
}

// Whether a cell's bytes belong in the line for this work and role.
spec fn is_for(roles: Roles, cell: Cell, work: Work, role: Text?) -> Bool {
  is_that_work = match work {
    :foreground => is_foreground(roles, cell)
    :unknown => cell.account is :during(_) and not is_foreground(roles, cell)
    :cleanup => cell.account is :cleanup(_)
    :outside => cell.account is :outside
  }

  is_that_work and role == role_if_any(roles, cell.thread)
}

spec fn booked_for(ledger: Ledger, work: Work, role: Text?, counter: Counter) -> Int {
  booked(ledger.cells, cell => is_for(ledger.roles, cell, work, role), counter)
}

spec fn booked_in(
  ledger: Ledger,
  subject: Subject,
  work: Work,
  role: Text?,
  counter: Counter,
) -> Int {
  booked(
    ledger.cells,
    cell => belongs(ledger.timeline.spells, cell.account, subject)
      and is_for(ledger.roles, cell, work, role),
    counter,
  )
}

// It's none if one of the batches never ended.
spec fn is_useful_total(useful_bytes: Count?, batches: [Batch]) -> Bool {
  match useful_bytes {
    some(bytes) => every batch in batches { batch.useful_bytes is not none }
      and bytes == batches.sum(batch => batch.useful_bytes else 0)
    none => any batch in batches { batch.useful_bytes is none }
  }
}

spec fn has_own_factor(section: Section, batches: [Batch], has_storage_counts: Bool) -> Bool {
  identical(section.factor, factor_of(section.written, section.useful_bytes, has_storage_counts))
    and have_own_factors(section.lines, section.useful_bytes, has_storage_counts)
    and match section.subject {
      :batch(at) => at < batches.size and is_useful_total(section.useful_bytes, batches[at..at + 1])
      :shared(span) => span.last < batches.size
        and is_useful_total(section.useful_bytes, batches[span.first..span.last + 1])
      :entry(_, _) => false
      :outside => section.useful_bytes is none
    }
}

spec fn have_own_factors(lines: [Line], useful_bytes: Count?, has_storage_counts: Bool) -> Bool {
  every line in lines {
    identical(
      line.factor,
      factor_of(line.written, useful_bytes, has_storage_counts and line.work is not :outside),
    )
  }
}

spec fn has_no_factor(section: Section) -> Bool {
  section.factor is none and every line in section.lines { line.factor is none }
}

spec fn is_shared_by(subject: Subject, batch: Int) -> Bool {
  subject is :shared(span) and span.first <= batch <= span.last
}

// Whether the sections that are marked are just those of the batches that a shared one covers.
spec fn marks_those_that_share(sections: [Section]) -> Bool {
  every section in sections {
    section.shares_cleanup
      == (section.subject is :batch(at)
        and any other in sections { is_shared_by(other.subject, at) })
  }
}

// The name that all the subject's batches have, if there is one.
spec fn name_of_all(batches: [Batch], subject: Subject) -> Text? {
  match subject {
    :batch(at) => batches.get(at)?.name
    :shared(span) => {
      name = (try batches.get(span.first)).name
      if every at in span.first..=span.last { batches.get(at)?.name == name } { name } else { none }
    }
    :entry(_, _) | :outside => none
  }
}

spec fn entry_name(section: Section) -> Text? {
  if section.subject is :entry(name, _) { name } else { none }
}

spec fn has_each_name_once(names: [Section], batches: [Batch]) -> Bool {
  every batch in batches {
    any each in names { entry_name(each) == batch.name }
  }
    and every j in 0..names.size {
      every i in 0..j { entry_name(names[i]) != entry_name(names[j]) }
    }
}

spec fn written_in(sections: [Section], counter: Counter) -> Int {
  sections.sum(section => section.written.get(counter))
}

// The bytes in the lines for one kind of work and one role.
spec fn shown(lines: [Line], work: Work, role: Text?, counter: Counter) -> Int {
  lines.sum(line => if line.work == work and line.role == role {
    line.written.get(counter)
  } else {
    0
  })
}

spec fn is_sum_of_its_name(sum: Section, batches: [Batch], sections: [Section]) -> Bool {
  is_sum_of(
    sum,
    batches.filter(batch => batch.name == entry_name(sum)),
    sections.filter(section => name_of_all(batches, section.subject) == entry_name(sum)),
  )
}

spec fn is_sum_of(sum: Section, batches: [Batch], sections: [Section]) -> Bool {
  sum.subject is :entry(_, count)
    and count == batches.size
    and is_useful_total(sum.useful_bytes, batches)
    and every counter: Counter { sum.written.get(counter) == written_in(sections, counter) }
    and every work: Work, role: Text?, counter: Counter {
      shown(sum.lines, work, role, counter)
        == sections.sum(section => shown(section.lines, work, role, counter))
    }
}

spec fn has_factors_of_sums(sum: Section, has_storage_counts: Bool) -> Bool {
  identical(sum.factor, factor_of(sum.written, sum.useful_bytes, has_storage_counts))
    and have_own_factors(sum.lines, sum.useful_bytes, has_storage_counts)
}

spec fn shares_no_foreground(sections: [Section]) -> Bool {
  every section in sections {
    if section.subject is :shared(_) {
      every line in section.lines {
        every counter: Counter {
          line.work is not :foreground or line.written.get(counter) == 0
        }
      }
    }
  }
}

// The foreground bytes in the sections of the batches that have this name.
spec fn foreground_of(
  name: Text?,
  batches: [Batch],
  sections: [Section],
  role: Text?,
  counter: Counter,
) -> Int {
  sections.sum(section => match section.subject {
    :batch(at) if batches.get(at)?.name == name => shown(section.lines, :foreground, role, counter)
    else => 0
  })
}
