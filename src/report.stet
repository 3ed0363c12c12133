// Adds up the ledger three ways: by batch, by role and by thread.
part report_names, report_terms, report_steps

import json { Json }
import ./counters { Count, Counter, Counters, adds_up, adds_up_with }
import ./factor { Factor, factor_of }
import ./ledger { Cell, Ledger, booked }
import ./roles { Roles }
import ./samples { Thread }
import ./timeline { Account, Batch, Span, Timeline }

// The remainder of an open batch is `unknown`, since a cleanup thread may have written it. So is
// the work of a thread that may be one.
pub type Work = foreground | cleanup | unknown | outside

// With no role, it's for the unassigned remainder.
pub data Line { work: Work, role: Text?, written: Counters, factor: Factor? }

pub Line is Json { writes_null = true }

// Whose figures a section has. Batches go by their positions.
pub type Subject =
  | batch(Size)                     // one batch, with the cleanup that it has to itself
  | shared(Several)                 // the cleanup that these batches share
  | entry(name: Text, count: Size)  // the batches of one name, with the cleanup that's just theirs
  | outside

pub type Several = Span where it.first < it.last

// The run of batches that it's for. An entry's needn't be one.
fn Subject.span(self) -> Span? {
  match self {
    :batch(at) => Span { first: at, last: at }
    :shared(span) => span
    :entry(_, _) | :outside => none
  }
}

pub data Section {
  subject: Subject,
  useful_bytes: Count?,  // none if one of its batches never ended, or it's outside them
  written: Counters,
  factor: Factor?,
  shares_cleanup: Bool,  // it's a batch or an entry, and some of its cleanup is in a shared section
  lines: List<Line>,
}

pub data ThreadLine { thread: Thread, role: Text, written: Counters }

pub data Report {
  file_system_counts: Bool,  // the data's file system supplies storage counts
  has_storage_counts: Bool,  // and it supplied some for the batches or their cleanup
  batches: List<Batch>,
  useful_bytes: Count?,  // none if a batch never ended
  measured: Counters,    // the batches and their cleanup
  factor: Factor?,
  sections: List<Section>,  // by batch, so there are no entries
  roles: List<Line>,
  threads: List<ThreadLine>,
  unassigned: Counters,
  process_total: Counters,
}

pub type Grouping = by_batch | by_name

// The sections to show, in order.
pub fn Report.listing(self, grouping: Grouping) -> List<Section> {
  claim every counter: Counter {
    written_in(result, counter) == written_in(@sections, counter)
  }

  match grouping {
    :by_batch => @sections
    :by_name => {
      ByName { names, others } = @by_name()
      names + others
    }
  }
}

// For each batch, whether it's among those of a shared subject.
fn sharing_in(subjects: [Subject], batch_count: Size) -> List<Bool> {
  claim result.size == batch_count
  claim every batch, shares in result { shares == subjects.any(each => is_shared_by(each, batch)) }

  var sharing = List.filled(batch_count, false)
  for subject in subjects {
    if subject is :shared(span) {
      for at in span.first..=span.last { sharing[at] = true }
    }
  }

  sharing
}

// A cell of the ledger, with all that it's grouped by.
data Posting { subject: Subject, work: Work, role: Text?, thread: Thread?, written: Counters }

fn role_if_any(roles: Roles, thread: Thread?) -> Text? {
  claim (result is none) == (thread is none)

  roles.role_of(try thread)
}

const nothing = Counters {}

// `file_system_counts` says whether the data's file system reports writes to storage.
pub fn build(take ledger: Ledger, now: Duration, file_system_counts: Bool) -> Report {
  claim result.process_total == (old ledger).meter.latest.minus((old ledger).meter.start)
  claim adds_up_with(result.unassigned, result.threads, line => line.written, result.process_total)
  claim adds_up(result.sections, section => section.written, result.process_total)
  claim adds_up(result.roles, line => line.written, result.process_total)

  // No factor is made up from a lack of counts, whatever was written outside the batches.
  claim if not file_system_counts or result.measured.to_storage == 0 {
    result.factor is none
      and every line in result.roles { line.factor is none }
      and every section in result.sections { has_no_factor(section) }
  }

  // Each thread is shown with the bytes that were booked to it, and no others.
  claim every thread: Thread, counter: Counter {
    listed(result.threads, each => each == thread, counter)
      == (old ledger).booked_to(thread, counter)
  }

  // Those come to its last reading less its first, if every sample could be believed.
  claim if (old ledger).meter.has_believed_all {
    every id: Int, counter: Counter {
      listed(result.threads, each => each.id == id, counter)
        == (old ledger).meter.rise_since_start(id, counter)
    }
  }

  // Each section has just the bytes that belong in it.
  spec last = (old ledger).closed(now)
  claim every section in result.sections {
    every counter: Counter {
      section.written.get(counter) == booked(
        last.cells,
        cell => belongs(last.timeline.spells, cell.account, section.subject),
        counter,
      )
    }
  }

  claim result.batches == (old ledger).timeline.batches
    and is_complete(result.sections, result.batches)

  claim marks_those_that_share(result.sections)

  // So has each role's line, in a section and for the whole run. The ledger has no cleanup thread's
  // bytes under a batch's own work, so no foreground line does.
  claim every section in result.sections {
    every line in section.lines {
      every counter: Counter {
        line.written.get(counter) == booked_in(last, section.subject, line.work, line.role, counter)
      }
    }
  }

  claim shares_no_foreground(result.sections) by { no_shared_foreground(result.sections, last) }
  claim every line in result.roles {
    every counter: Counter {
      line.written.get(counter) == booked_for(last, line.work, line.role, counter)
    }
  }

  // A factor is worked out from its own section's bytes and batches, so shared cleanup is in no
  // batch's. The whole run's has everything but what's outside the batches.
  claim result.has_storage_counts == (file_system_counts and result.measured.to_storage > 0)
  claim every section in result.sections {
    has_own_factor(section, result.batches, result.has_storage_counts)
  }

  claim is_useful_total(result.useful_bytes, result.batches)
  claim have_own_factors(result.roles, result.useful_bytes, result.has_storage_counts)
  claim identical(
    result.factor,
    factor_of(result.measured, result.useful_bytes, result.has_storage_counts),
  )
  claim every counter: Counter {
    result.measured.get(counter)
      == booked(last.cells, cell => cell.account is not :outside, counter)
  }

  closed = ledger.closed(now)
  process_total = closed.process_total()
  batches = closed.timeline.batches
  postings = postings_of(closed)
  useful_bytes = useful_total(batches)
  measured = measured_total(postings)
  (threads, unassigned) = by_thread(postings, closed.roles)

  // If nothing was counted for any batch, the engine's files may be somewhere that doesn't count.
  has_storage_counts = file_system_counts and measured.to_storage > 0
  Report {
    file_system_counts,
    has_storage_counts,
    batches,
    useful_bytes,
    measured,
    factor: factor_of(measured, useful_bytes, has_storage_counts),
    sections: by_batch(postings, batches, has_storage_counts),
    roles: by_role(postings, useful_bytes, has_storage_counts),
    threads,
    unassigned,
    process_total,
  }
}

fn postings_of(ledger: Ledger) -> List<Posting> {
  claim regroups(result, ledger.cells.values(), cell => cell, nothing)
  claim every posting in result { posting.subject is not :entry(_, _) }
  claim every subject: Subject, counter: Counter {
    held(result, posting => posting.subject == subject, counter) == booked(
      ledger.cells,
      cell => belongs(ledger.timeline.spells, cell.account, subject),
      counter,
    )
  }

  claim every thread: Thread, counter: Counter {
    held(result, posting => posting.thread == thread, counter) == ledger.booked_to(thread, counter)
  }

  claim every id: Int, counter: Counter {
    held(result, posting => posting.thread?.id == id, counter)
      == booked(ledger.cells, cell => cell.thread?.id == id, counter)
  }

  claim every counter: Counter {
    held(result, posting => posting.subject is not :outside, counter)
      == booked(ledger.cells, cell => cell.account is not :outside, counter)
  }

  claim every work: Work, role: Text?, counter: Counter {
    held_for(result, work, role, counter) == booked_for(ledger, work, role, counter)
  }

  claim every subject: Subject, work: Work, role: Text?, counter: Counter {
    held_in(result, subject, work, role, counter) == booked_in(ledger, subject, work, role, counter)
  }

  ledger.cells.entry_list().map(cell => posting_for(ledger, cell.key, cell.value))
}

fn posting_for(ledger: Ledger, cell: Cell, written: Counters) -> Posting {
  claim result.written == written and result.thread == cell.thread
  claim (result.work is :foreground) == is_foreground(ledger.roles, cell)
  claim if cell.account is :cleanup(spell) {
    is_for_spell(result.subject, ledger.timeline.spells[spell])
  }

  claim every subject: Subject {
    (result.subject == subject) == belongs(ledger.timeline.spells, cell.account, subject)
  }

  claim every work: Work, role: Text? {
    (result.work == work and result.role == role) == is_for(ledger.roles, cell, work, role)
  }

  (subject, work): (Subject, Work) = match cell.account {
    :outside => (:outside, :outside)
    :during(at) => (
      :batch(at),
      match cell.thread {
        some(thread) if not ledger.roles.may_be_cleanup(thread) => :foreground
        else => :unknown
      },
    )
    :cleanup(spell) => (subject_of(ledger.timeline.spells[spell]), :cleanup)
  }

  role = role_if_any(ledger.roles, cell.thread)
  Posting { subject, work, role, thread: cell.thread, written }
}

// Whose section a spell's cleanup goes in.
fn subject_of(spell: Span) -> Subject {
  if spell.first == spell.last { :batch(spell.first) } else { :shared(spell) }
}

// Shared cleanup follows its last batch.
fn by_batch(postings: [Posting], batches: [Batch], has_storage_counts: Bool) -> List<Section> {
  proved require every posting in postings { posting.subject is not :entry(_, _) }
  claim regroups(postings, result, section => section.written, nothing)
  claim if not has_storage_counts {
    every section in result { has_no_factor(section) }
  }

  claim every section in result {
    every counter: Counter {
      section.written.get(counter)
        == held(postings, posting => posting.subject == section.subject, counter)
    }
  }

  claim every section in result { has_its_lines(section, postings) }
  claim is_complete(result, batches)
  claim marks_those_that_share(result)
  claim every section in result { has_own_factor(section, batches, has_storage_counts) }

  groups = group_by_subject(postings, batches.size)
  sharing = sharing_in(groups.map(each => copy each.key), batches.size)
  var sections = groups.map(each => section_for(each, batches, sharing, has_storage_counts))
  prove every at in 0..groups.size { sections[at].written == groups[at].written }
  prove every at in 0..groups.size { has_its_lines(sections[at], postings) }
  prove marks_those_that_share(sections)
  sections.sort_by(section => match section.subject.span() {
    some(span) => (Int(span.last), -span.first)
    none => (Int(batches.size), 0)
  })

  sections
}

// Every batch gets a group, even if it wrote nothing.
fn group_by_subject(postings: [Posting], batch_count: Size) -> List<Group<Subject>> {
  proved require every posting in postings { posting.subject is not :entry(_, _) }
  claim regroups(postings, result, each => each.written, nothing) and has_distinct_keys(result)
  claim every each in result { has_its_postings(each, postings, posting => posting.subject) }
  claim every each in result { each.key is not :entry(_, _) }
  claim every at in 0..batch_count {
    any each in result { each.key == :batch(at) }
  }

  var groups = group(postings, posting => posting.subject)
  present = Set.of(groups.map(each => each.key))
  prove every posting in postings { present.has(posting.subject) }
  prove every each in groups {
    each.postings[0].subject == each.key and postings.has(each.postings[0])
  }

  for at in 0..batch_count {
    invariant regroups(postings, groups, each => each.written, nothing)
    invariant every each in groups { has_its_postings(each, postings, posting => posting.subject) }

    invariant has_distinct_keys(groups)
    invariant every each in groups { each.key is not :entry(_, _) }
    invariant every each in groups {
      present.has(each.key) or (each.key is :batch(own) and own < at)
    }

    invariant every done in 0..at {
      any each in groups { each.key == :batch(done) }
    }

    invariant every key in present {
      any each in groups { each.key == key }
    }

    if not present.has(:batch(at)) {
      prove postings.filter(posting => posting.subject == :batch(at)) == []
      groups.push(Group { key: :batch(at) })
    }
  }

  groups
}

// `sharing` says for each batch whether it shares any cleanup.
fn section_for(
  group: Group<Subject>,
  batches: [Batch],
  sharing: [Bool],
  has_storage_counts: Bool,
) -> Section {
  claim result.subject == group.key and result.written == group.written
  claim result.shares_cleanup == (group.key is :batch(at) and sharing.get(at) == true)
  claim if not has_storage_counts { has_no_factor(result) }
  claim if group.key is not :entry(_, _) { has_own_factor(result, batches, has_storage_counts) }
  claim have_their_postings(result.lines, group.postings)

  useful_bytes = if group.key.span() is some(span) {
    useful_total(batches[span.first..span.last + 1])
  } else {
    none
  }

  shares_cleanup = group.key is :batch(at) and sharing[at]
  Section.of(group, useful_bytes, shares_cleanup, has_storage_counts)
}

fn Section.of(
  group: Group<Subject>,
  useful_bytes: Count?,
  shares_cleanup: Bool,
  has_storage_counts: Bool,
) -> Section {
  Section {
    subject: group.key,
    useful_bytes,
    written: group.written,
    factor: factor_of(group.written, useful_bytes, has_storage_counts),
    shares_cleanup,
    lines: by_role(group.postings, useful_bytes, has_storage_counts),
  }
}

fn by_role(postings: [Posting], useful_bytes: Count?, has_storage_counts: Bool) -> List<Line> {
  claim regroups(postings, result, line => line.written, nothing)
  claim if not has_storage_counts {
    every line in result { line.factor is none }
  }

  claim have_their_postings(result, postings)
  claim every work: Work, role: Text?, counter: Counter {
    shown(result, work, role, counter) == held_for(postings, work, role, counter)
  }

  claim have_own_factors(result, useful_bytes, has_storage_counts)

  groups = group(postings, posting => (posting.work, posting.role))
  var lines = groups.map(each => {
    (work, role) = each.key
    factor = if work is :outside {
      none
    } else {
      factor_of(each.written, useful_bytes, has_storage_counts)
    }

    Line { work, role, written: each.written, factor }
  })

  prove every work: Work, role: Text?, counter: Counter {
    shown(lines, work, role, counter) == held_for(postings, work, role, counter)
  } by {
    prove shown(lines, work, role, counter) == grouped(groups, key => key == (work, role), counter)
    prove held_for(postings, work, role, counter)
      == held(postings, posting => (posting.work, posting.role) == (work, role), counter)
    prove grouped(groups, key => key == (work, role), counter)
      == held(postings, posting => (posting.work, posting.role) == (work, role), counter)
  }

  spec unsorted = lines
  lines.sort_by(line => (Int(line.work), line.role is none, line.role else ""))
  prove every work: Work, role: Text?, counter: Counter {
    shown(lines, work, role, counter) == shown(unsorted, work, role, counter)
  }

  lines
}

// Returns the threads that wrote anything, and the remainder.
fn by_thread(postings: [Posting], roles: Roles) -> (List<ThreadLine>, Counters) {
  claim regroups(postings, result.0, line => line.written, result.1)
  claim every thread: Thread, counter: Counter {
    listed(result.0, each => each == thread, counter)
      == held(postings, posting => posting.thread == thread, counter)
  }

  claim every id: Int, counter: Counter {
    listed(result.0, each => each.id == id, counter)
      == held(postings, posting => posting.thread?.id == id, counter)
  }

  groups = group(postings, posting => posting.thread)
  prove every id: Int, counter: Counter {
    grouped(groups, key => key?.id == id, counter)
      == held(postings, posting => posting.thread?.id == id, counter)
  } by {
    several_keys(postings, posting => posting.thread, groups, key => key?.id == id, counter)
  }

  var threads = List<ThreadLine>(), unassigned = Counters {}, so_far = Counters {}
  for at, each in groups {
    invariant adds_up(groups[..at], done => done.written, so_far)
    invariant adds_up_with(unassigned, threads, line => line.written, so_far)
    invariant every thread: Thread, counter: Counter {
      listed(threads, other => other == thread, counter)
        == grouped(groups[..at], key => key == thread, counter)
    }

    invariant every id: Int, counter: Counter {
      listed(threads, other => other.id == id, counter)
        == grouped(groups[..at], key => key?.id == id, counter)
    }

    so_far = so_far.plus(each.written)
    match each.key {
      some(thread) =>
        threads.push(ThreadLine { thread, role: roles.role_of(thread), written: each.written })
      none => unassigned = unassigned.plus(each.written)
    }
  }

  spec unsorted = threads
  threads.sort_by(line => line.thread.id)
  prove every thread: Thread, counter: Counter {
    listed(threads, each => each == thread, counter)
      == listed(unsorted, each => each == thread, counter)
  }

  prove every thread: Thread, counter: Counter {
    listed(unsorted, each => each == thread, counter)
      == grouped(groups, key => key == thread, counter)
  }

  prove every thread: Thread, counter: Counter {
    grouped(groups, key => key == thread, counter)
      == held(postings, posting => posting.thread == thread, counter)
  } by {
    several_keys(postings, posting => posting.thread, groups, key => key == thread, counter)
  }

  prove every id: Int, counter: Counter {
    listed(threads, each => each.id == id, counter)
      == listed(unsorted, each => each.id == id, counter)
  }

  (threads, unassigned)
}

data Group<K> { key: K, postings: List<Posting> = [], written: Counters = Counters {} }

fn group<K: Key + Copy>(postings: [Posting], key: fn(Posting) -> K) -> List<Group<K>> {
  claim regroups(postings, result, each => each.written, nothing)
  claim has_distinct_keys(result)
  claim every each in result { has_its_postings(each, postings, key) }
  claim every each in result { not each.postings.is_empty() }
  claim every posting in postings {
    any each in result { each.key == key(posting) }
  }

  claim every one: K, counter: Counter {
    grouped(result, each => each == one, counter)
      == held(postings, posting => key(posting) == one, counter)
  }

  var groups = Map<K, Group<K>>()
  for at, posting in postings {
    invariant regroups(postings[..at], groups.values(), each => each.written, nothing)
    invariant every one, each in groups {
      each.key == one and has_its_postings(each, postings[..at], key)
    }

    invariant every _, each in groups { not each.postings.is_empty() }
    invariant every done in postings[..at] { groups.has(key(done)) }
    invariant every one: K, counter: Counter {
      grouped(groups.values(), each => each == one, counter)
        == held(postings[..at], posting => key(posting) == one, counter)
    }

    edit found = groups.get_or_insert(key(posting), Group { key: key(posting) })
    found.postings.push(posting)
    found.written = found.written.plus(posting.written)
  }

  groups.values()
}

// All that's for some batch, whether its own or shared.
fn measured_total(postings: [Posting]) -> Counters {
  claim every counter: Counter {
    result.get(counter) == held(postings, posting => posting.subject is not :outside, counter)
  }

  total(postings.filter(posting => posting.subject is not :outside))
}

fn total(postings: [Posting]) -> Counters {
  claim adds_up(postings, posting => posting.written, result)

  Counters {
    write_calls: postings.sum(posting => posting.written.write_calls),
    to_storage: postings.sum(posting => posting.written.to_storage),
    canceled: postings.sum(posting => posting.written.canceled),
  }
}

// Returns none if one of the batches never ended.
fn useful_total(batches: [Batch]) -> Count? {
  claim is_useful_total(result, batches)

  var sum: Count = 0
  for batch in batches { sum += try batch.useful_bytes }
  sum
}
