// Finds what may make a complete report misleading.
import ./caution { Caution }
import ./family { Family }
import ./ledger { Ledger }
import ./overdue { Overdue }
import ./recording { Recording }
import ./report { Report }
import ./scope { Scope }

// They're in the order in which the report gives them.
pub fn find(recording: Recording, report: Report, scope: Scope) -> List<Caution> {
  ledger = recording.session.ledger
  var cautions = List<Caution>()
  if recording.session.owes_a_wait() { cautions.push(:ended_unsettled) }
  cautions.append(about_children(scope))
  if overdue_bytes(recording.overdue) is some(bytes) { cautions.push(:overdue(bytes)) }
  if doubtful_bytes(report, ledger) is some(bytes) { cautions.push(:may_be_earlier_cleanup(bytes)) }
  if recording.allowance.excess() is some(excess) { cautions.push(:above_allowance(excess)) }
  if about_free_batches(report) is some(caution) { cautions.push(caution) }
  cautions.append(about_patterns(ledger, scope))
  for role in likely_cleanup_roles(ledger) { cautions.push(:unmarked_cleanup(role)) }
  cautions
}

fn about_children(scope: Scope) -> List<Caution> {
  match scope {
    :alone(process) => if process.has_had_children { [:unsampled_children] } else { [] }
    :family(family) => about_descendants(family)
  }
}

fn about_descendants(family: Family) -> List<Caution> {
  var cautions = List<Caution>()
  unwaited = family.unwaited()
  if unwaited > 0 { cautions.push(:unwaited(unwaited)) }
  if family.has_hidden() { cautions.push(:hidden_descendant(family.began_with_hidden)) }
  cautions
}

// The most that any one counter may have had booked late, if there's any.
fn overdue_bytes(overdue: Overdue) -> Int? {
  most = overdue.at_most()
  if most.is_zero() { none } else { max(most.write_calls, max(most.to_storage, most.canceled)) }
}

// The `unknown` bytes toward storage of the batches that began before earlier ones had settled, if
// there are any, and some thread is marked as cleanup.
fn doubtful_bytes(report: Report, ledger: Ledger) -> Int? {
  if ledger.roles.cleanup.is_empty() { return none }
  var bytes = 0
  for section in report.sections {
    :batch(at) = section.subject else continue
    if not report.batches[at].follows_unsettled { continue }
    for line in section.lines {
      if line.work is :unknown { bytes += line.written.to_storage }
    }
  }

  if bytes > 0 { bytes } else { none }
}

fn about_free_batches(report: Report) -> Caution? {
  free = batches_that_look_free(report)
  first = try free.first()
  :look_free(free.size, first, report.batches[first].name)
}

// The positions of the batches that have a factor, but stored nothing and share no cleanup.
fn batches_that_look_free(report: Report) -> List<Size> {
  report.sections.filter_map(section => {
    :batch(at) = section.subject else return none
    stored_nothing = section.factor is not none and section.written.to_storage == 0
    if stored_nothing and not section.shares_cleanup { at } else { none }
  })
}

fn about_patterns(ledger: Ledger, scope: Scope) -> List<Caution> {
  var cautions =
    ledger.roles.unmatched(ledger.thread_names).map(pattern => Caution.unmatched_name(pattern))
  if scope is :family(family) {
    for pattern in ledger.roles.unmatched_commands(family.matched) {
      cautions.push(:unmatched_command(pattern))
    }
  }

  cautions
}

// The main thread often has both kinds of work, but another that does is probably in the
// background.
fn likely_cleanup_roles(ledger: Ledger) -> Set<Text> {
  var in_batches = Set<Text>(), between = Set<Text>()
  roles = ledger.roles
  for cell, _ in ledger.cells {
    thread = cell.thread else continue
    if thread.name == "main" or roles.is_cleanup(thread) { continue }
    match cell.account {
      :during(_) => in_batches.add(roles.role_of(thread))
      :cleanup(_) => between.add(roles.role_of(thread))
      :outside => {}
    }
  }

  in_batches.intersection(between)
}
