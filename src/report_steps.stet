// The terms and the lemmas that carry a proof from the ledger, through postings and groups, to the
// rows.
part of report

// Whether the parts and `rest` hold exactly the postings' bytes.
spec fn regroups<T: Exact>(
  postings: [Posting],
  parts: [T],
  written: fn(T) -> Counters,
  rest: Counters,
) -> Bool {
  parts.sum(part => written(part).write_calls) + rest.write_calls
      == postings.sum(posting => posting.written.write_calls)
    and parts.sum(part => written(part).to_storage) + rest.to_storage
      == postings.sum(posting => posting.written.to_storage)
    and parts.sum(part => written(part).canceled) + rest.canceled
      == postings.sum(posting => posting.written.canceled)
}

// The bytes in some of the postings.
spec fn held(postings: [Posting], is_wanted: fn(Posting) -> Bool, counter: Counter) -> Int {
  postings.sum(posting => if is_wanted(posting) { posting.written.get(counter) } else { 0 })
}

spec fn held_for(postings: [Posting], work: Work, role: Text?, counter: Counter) -> Int {
  held(postings, posting => posting.work == work and posting.role == role, counter)
}

spec fn held_in(
  postings: [Posting],
  subject: Subject,
  work: Work,
  role: Text?,
  counter: Counter,
) -> Int {
  held_for(postings.filter(posting => posting.subject == subject), work, role, counter)
}

spec fn have_their_postings(lines: [Line], postings: [Posting]) -> Bool {
  every line in lines {
    every counter: Counter {
      line.written.get(counter) == held_for(postings, line.work, line.role, counter)
    }
  }
}

spec fn has_its_lines(section: Section, postings: [Posting]) -> Bool {
  every line in section.lines {
    every counter: Counter {
      line.written.get(counter) == held_in(postings, section.subject, line.work, line.role, counter)
    }
  }
}

spec fn has_its_postings<K: Key + Copy>(
  each: Group<K>,
  postings: [Posting],
  key: fn(Posting) -> K,
) -> Bool {
  each.postings == postings.filter(posting => key(posting) == each.key) and every counter: Counter {
    each.written.get(counter) == held(postings, posting => key(posting) == each.key, counter)
  }
}

spec fn has_distinct_keys<K: Key + Copy>(groups: [Group<K>]) -> Bool {
  every j in 0..groups.size {
    every i in 0..j { groups[i].key != groups[j].key }
  }
}

// The bytes in some of the groups.
spec fn grouped<K>(groups: [Group<K>], is_wanted: fn(K) -> Bool, counter: Counter) -> Int {
  groups.sum(each => if is_wanted(each.key) { each.written.get(counter) } else { 0 })
}

// If each key has the same bytes in the groups as in the postings, then so do several keys.
proof fn several_keys<K: Key + Copy>(
  postings: [Posting],
  key: fn(Posting) -> K,
  groups: [Group<K>],
  is_wanted: fn(K) -> Bool,
  counter: Counter,
) {
  require every one: K {
    grouped(groups, each => each == one, counter)
      == held(postings, posting => key(posting) == one, counter)
  }

  claim grouped(groups, is_wanted, counter)
    == held(postings, posting => is_wanted(key(posting)), counter)
  decreases postings.size + groups.size

  if postings.size + groups.size > 0 {
    first = if groups.size > 0 { groups[0].key } else { key(postings[0]) }
    other_postings = postings.filter(posting => key(posting) != first)
    other_groups = groups.filter(each => each.key != first)

    // Without one key, the other groups still have their bytes.
    prove every one: K {
      grouped(other_groups, each => each == one, counter)
        == if one == first { 0 } else { grouped(groups, each => each == one, counter) }
    }

    // So do the other postings.
    prove every one: K {
      held(other_postings, posting => key(posting) == one, counter)
        == if one == first { 0 } else { held(postings, posting => key(posting) == one, counter) }
    }

    // And each side has lost just that key's bytes.
    prove grouped(groups, is_wanted, counter)
      == grouped(other_groups, is_wanted, counter)
        + if is_wanted(first) { grouped(groups, each => each == first, counter) } else { 0 }
    prove held(postings, posting => is_wanted(key(posting)), counter)
      == held(other_postings, posting => is_wanted(key(posting)), counter)
        + if is_wanted(first) {
          held(postings, posting => key(posting) == first, counter)
        } else {
          0
        }

    several_keys(other_postings, key, other_groups, is_wanted, counter)
  }
}

// If each name has its own sections' bytes, then together they have all those sections' just once.
proof fn several_names(
  names: [Section],
  sections: [Section],
  name_of: fn(Section) -> Text?,
  counter: Counter,
) {
  require every j in 0..names.size {
    every i in 0..j { entry_name(names[i]) != entry_name(names[j]) }
  }

  require every each in names {
    each.written.get(counter)
      == written_in(sections.filter(section => name_of(section) == entry_name(each)), counter)
  }

  claim names.sum(each => each.written.get(counter)) == written_in(
    sections.filter(section => names.any(each => entry_name(each) == name_of(section))),
    counter,
  )
  decreases names.size

  if names.last() is some(last) {
    earlier = names[..names.size - 1]
    several_names(earlier, sections, name_of, counter)
  }
}

// So once every name is there, only the sections that have no one name are left.
proof fn all_names(names: [Section], batches: [Batch], sections: [Section], counter: Counter) {
  require has_each_name_once(names, batches)
  require every each in names { is_sum_of_its_name(each, batches, sections) }
  claim names.sum(each => each.written.get(counter)) + written_in(
    sections.filter(section => name_of_all(batches, section.subject) is none),
    counter,
  ) == written_in(sections, counter)

  several_names(names, sections, section => name_of_all(batches, section.subject), counter)
}

// A name's shared sections add nothing to its foreground lines.
proof fn own_foreground(names: [Section], batches: [Batch], sections: [Section]) {
  require shares_no_foreground(sections)
  require every each in names { is_sum_of_its_name(each, batches, sections) }
  claim every each in names {
    every role: Text?, counter: Counter {
      shown(each.lines, :foreground, role, counter)
        == foreground_of(entry_name(each), batches, sections, role, counter)
    }
  }

  prove every section in sections {
    every role: Text?, counter: Counter {
      if section.subject is :shared(_) { shown(section.lines, :foreground, role, counter) == 0 }
    }
  }
}

// Foreground work is booked to one batch, so a section for several has none.
proof fn no_shared_foreground(sections: [Section], ledger: Ledger) {
  require every section in sections {
    every line in section.lines {
      every counter: Counter {
        line.written.get(counter)
          == booked_in(ledger, section.subject, line.work, line.role, counter)
      }
    }
  }

  claim shares_no_foreground(sections)

  prove every subject: Subject, role: Text?, counter: Counter {
    if subject is :shared(_) { booked_in(ledger, subject, :foreground, role, counter) == 0 }
  }
}
