// Points out what may make a complete report misleading.
import ./recording { Recording }
import ./report { Report }
import ./scope { Scope }
import ./session { Session }

pub fn find(recording: Recording, report: Report, scope: Scope) -> List<Text> {
  session = recording.session
  var cautions = List<Text>()
  if session.owes_a_wait() {
    cautions.push(
      "the run ended before cleanup was seen to settle. Announce `settle` before exiting"
    )
  }

  if scope is :alone(process) and process.has_had_children {
    cautions.push(
      "the engine had child processes, which only count once it has waited for them. Pass --children"
        + " to measure them as they run"
    )
  }

  if scope is :family(family) and family.unwaited() > 0 {
    count = family.unwaited()
    cautions.push(
      "the last writes of {count.with_noun("process", "processes")} may be missing, since nothing in"
        + " the engine waited for {if count == 1 { "it" } else { "them" }}"
    )
  }

  if scope is :family(family) and family.has_hidden() {
    exception = if family.began_with_hidden {
      ", and not at all if they were as the run began"
    } else {
      ""
    }

    cautions.push(
      "a descendant's counters were hidden from this user, so it only counts once it has been"
        + " waited for{exception}"
    )
  }

  overdue = recording.overdue.at_most()
  if not overdue.is_zero() {
    bytes = max(overdue.write_calls, max(overdue.to_storage, overdue.canceled)).with_commas()
    cautions.push(
      "the engine was writing as a batch began or ended, so up to {bytes} unassigned bytes in each"
        + " counter may belong to an earlier batch or cleanup"
    )
  }

  doubtful = unknown_after_unsettled(report)
  if doubtful > 0 and not session.ledger.roles.cleanup.is_empty() {
    cautions.push(
      "{doubtful.with_commas()} unknown bytes toward storage may be earlier batches' cleanup, which"
        + " hadn't settled. Announce `settle` between batches"
    )
  }

  if recording.allowance.excess() is some(excess) {
    cautions.push(
      "{excess.to_storage.with_commas()} bytes went toward storage, against an allowance of"
        + " {excess.allowance.with_commas()} for the write calls, so the factor may be far above what"
        + " the disk wrote. Linux counts a whole cached block when any of it changes"
    )
  }

  free = batches_that_look_free(report)
  if free.first() is some(first) {
    cautions.push(
      "{free.size.with_noun("batch", "batches")} sent nothing toward storage"
        + " (first: `{first + 1} {report.batches[first].name}`), and may have rewritten dirty pages"
        + " or still be in memory. Flush and sync before `settle`"
    )
  }

  for pattern in session.ledger.roles.unmatched(session.ledger.thread_names) {
    cautions.push("no thread's name matched `{pattern}`. Linux cuts a name to 15 bytes")
  }

  if scope is :family(family) {
    for pattern in session.ledger.roles.unmatched_commands(family.matched) {
      cautions.push("no descendant's command line matched `{pattern}`")
    }
  }

  for role in likely_cleanup_roles(session) {
    cautions.push(
      "`{role}` wrote both in and between batches. If it only does cleanup, pass --cleanup"
    )
  }

  cautions
}

// The `unknown` bytes toward storage of the batches that began before earlier ones had settled.
fn unknown_after_unsettled(report: Report) -> Int {
  var bytes = 0
  for section in report.sections {
    span = section.batches else continue
    if not report.batches[span.first].follows_unsettled { continue }
    for line in section.lines {
      if line.work is :unknown { bytes += line.written.to_storage }
    }
  }

  bytes
}

// The positions of the batches that have a factor, but stored nothing and share no cleanup.
fn batches_that_look_free(report: Report) -> List<Size> {
  sharing = report.batches_that_share()
  report.sections.filter_map(section => {
    span = try section.batches

    // A shared section is left out too, since its first batch shares.
    if section.factor is none or section.written.to_storage > 0 or sharing[span.first] {
      return none
    }

    span.first
  })
}

// The main thread often has both kinds of work, but another that does is probably in the
// background.
fn likely_cleanup_roles(session: Session) -> Set<Text> {
  var in_batches = Set<Text>(), between = Set<Text>()
  roles = session.ledger.roles
  for cell, _ in session.ledger.cells {
    thread = cell.thread else continue
    if thread.name == "main" or roles.is_cleanup(thread) { continue }
    match cell.account {
      :during(_) => in_batches.add(roles.role_of(thread))
      :cleanup(_) => between.add(roles.role_of(thread))
      :outside => {}
    }
  }

  in_batches.intersection(between)
}
