// Turns each census of an engine's processes into a sample of the engine, as if it were one
// process.
//
// The engine's total is the sum of its processes'. One that has been waited for is in another's
// total, so it's dropped from the sum. One that has gone stays in it only if that can't be so.
// legacy.stet says how that's told.
import ./census { Sighting }
import ./counters { Count, Counters }
import ./legacy { Legacy }
import ./member { Member }
import ./roles { Roles }
import ./samples { ProcessId, Reading, Sample }
import ./tally { Findings, Tally }
import ./writes { Writes }

pub type Family {
  members: Map<ProcessId, Member>,  // each comes after its ancestors
  roles: Roles,
  pub readonly command_lines: Map<ProcessId, Text> = Map(),  // the last of each process so far
  pub readonly matched: Set<Text> = Set(),  // the patterns that any command line has matched
  is_before_run: Bool = false,
  tally: Tally = Tally.new(),
  lost: Count = 0,  // how many have gone that nothing in the engine waited for
  has_met_hidden: Bool = false,
  pub readonly began_with_hidden: Bool = false,
}

// If the engine is already running, take a census or two `is_before_run`, and then call
// `start_run`.
pub fn Family.new(first: ProcessId, roles: Roles, is_before_run: Bool) -> Family {
  Family {
    members: Map.of_pairs([(first, Member.new(first, [], is_before_run))]),
    roles,
    is_before_run,
  }
}

pub fn Family.start_run(edit self) {
  @is_before_run = false
  @lost = 0
  @began_with_hidden = @members.any((_, member) => member.stays_hidden())
  for _, edit member in @members { member.exited_before_run = member.has_exited() }
}

// The processes that the next census has to look for.
pub fn Family.known(self) -> List<ProcessId> { @members.keys() }

// Whether the last census ran into a wait, and so may have left out bytes that the next will find.
pub fn Family.is_in_doubt(self) -> Bool {
  @members.any((_, member) => member.may_be_in_an_heir() and not member.is_gone())
}

// Call this when a batch begins or ends, or a wait for cleanup does. What a hidden process has
// written by then will be booked late or not at all.
pub fn Family.note_boundary(edit self) {
  if @members.any((_, member) => member.was_hidden()) { @has_met_hidden = true }
}

// Whether a descendant's counters stayed hidden, or were at a boundary.
pub fn Family.has_hidden(self) -> Bool {
  @has_met_hidden or @members.any((_, member) => member.stays_hidden())
}

// How many descendants have exited whose last writes won't be counted if the run ends now.
pub fn Family.unwaited(self) -> Int {
  @lost + @members.count(
    (id, member) => not @is_first(id) and not member.exited_before_run and @is_abandoned(member)
  )
}

// Whether it has exited, and either its counters are hidden or nothing is left to wait for it.
fn Family.is_abandoned(self, member: Member) -> Bool {
  if not member.has_exited() or member.may_be_in_an_heir() { return false }
  member.state is :hidden or @heirs(member).all(heir => @members[heir].has_exited())
}

pub fn Family.advance(edit self, census: [Sighting]) -> Sample {
  // So a process's exit never makes the engine's total go backward.
  claim if succeeds {
    result.before.covers(old @tally.latest.bytes) and result.after.covers(result.before)
  }

  claim if succeeds { result.total() == @tally.latest }

  @admit(census)
  @note_command_lines(census)
  threads = @label_threads(census)
  is_past_revealed = census.any(sighting => @reveals_a_past(sighting))
  by_threads = @update_members(census)

  arriving = @offer_gains()
  waited_for = arriving.flat_map(id => copy @members[id].labels.threads)
  may_be_old = is_past_revealed or arriving.any(id => @members[id].has_unknown_past)
  @drop_the_gone()

  @tally.advance(@findings(by_threads, may_be_old))
  Writes { bytes: after, call_count } = @tally.latest
  Sample { before: @tally.counted.bytes, threads, after, call_count, waited_for }
}

// Adds the processes that are new.
fn Family.admit(edit self, census: [Sighting]) {
  for sighting in census {
    parent = sighting.found_under else continue

    // One that left at once was never sampled, and only matters if it has a past to leave out.
    if sighting.presence is not :there(_, _) and not @is_before_run { continue }
    ancestors = @members[parent].ancestors.filter(each => @members.has(each))
    @members[sighting.id] = Member.new(sighting.id, ancestors + [parent], @is_before_run)
  }
}

fn Family.note_command_lines(edit self, census: [Sighting]) {
  for sighting in census {
    line = sighting.command_line else continue
    if @command_lines.get(sighting.id) == line { continue }
    @command_lines[sighting.id] = line
    if @is_first(sighting.id) { continue }
    patterns = @roles.matching(line)
    @matched.extend(patterns)
    @members[sighting.id].labels.patterns = patterns
  }
}

// Returns the readings of all the processes' threads.
fn Family.label_threads(edit self, census: [Sighting]) -> List<Reading> {
  var threads = List<Reading>()
  for sighting in census {
    :there(_, some(sample)) = sighting.presence else continue
    has_line = sighting.command_line is not none
    threads.append(@members[sighting.id].labels.apply(sample, has_line))
  }

  threads
}

// Whether this is the first sample of a process from before the run.
fn Family.reveals_a_past(self, sighting: Sighting) -> Bool {
  sighting.presence is :there(_, some(_)) and @members[sighting.id].has_unknown_past
}

// Returns what their threads wrote that the engine's total has yet to count.
fn Family.update_members(edit self, census: [Sighting]) -> Counters {
  var by_threads = Counters {}, by_pid = Map<Int, ProcessId>()
  for sighting in census {
    edit member = @members.get(sighting.id) else continue
    if sighting.presence is not :gone { by_pid[sighting.id.pid] = sighting.id }
    by_threads = by_threads.plus(member.update(sighting.presence, by_pid))
  }

  by_threads
}

fn Family.is_first(self, id: ProcessId) -> Bool { id == @members.key_at(0) }

// The members whose totals may come to include this one's. If its parent exits, that may be waited
// for in turn, or any ancestor may be a subreaper, and adopt it.
fn Family.heirs(self, member: Member) -> List<ProcessId> {
  parent = member.last_seen.parent else return []
  if @members.get(parent) is some(found)
      and not found.has_left()
      and not found.last_seen.is_exiting {
    return [parent]
  }

  member.ancestors.filter(each => @members.has(each))
}

// Offers each member that has left its heirs' gains. Returns those whose legacies may be arriving.
fn Family.offer_gains(edit self) -> List<ProcessId> {
  var arriving = List<ProcessId>()
  for id in @known() {
    if not @members[id].has_left() { continue }
    var gain = Legacy {}
    for heir in @heirs(@members[id]) { gain = gain.plus(@members[heir].gain()) }
    if @members[id].offer(gain) { arriving.push(id) }
  }

  arriving
}

// Whether it has gone, and all its heirs have since been sampled or gone too.
fn Family.is_accounted_for(self, member: Member) -> Bool {
  member.is_gone()
    and @heirs(member).all(heir => @members[heir].state is :sampled(_) or @members[heir].is_gone())
}

fn Family.drop_the_gone(edit self) {
  var dropped = Set<ProcessId>(), unclaimed = Legacy {}
  for _, member in @members { unclaimed = unclaimed.plus(member.gain()) }
  for id, member in @members {
    if not @is_accounted_for(member) { continue }
    dropped.add(id)
    if member.stays_hidden() { @has_met_hidden = true }
    var is_lost = not member.may_be_in_an_heir()
    if is_lost {
      @tally.keep(member.total())
    } else if member.has_just_left() {
      // If there isn't enough for them all, some weren't waited for, though there's no telling
      // which.
      is_lost = not unclaimed.covers(member.legacy())
      if not is_lost { unclaimed = unclaimed.minus(member.legacy()) }
    }

    if is_lost and not member.exited_before_run { @lost += 1 }
  }

  @members.retain((id, _) => not dropped.has(id))
}

fn Family.findings(self, by_threads: Counters, may_be_old: Bool) -> Findings {
  // Calls only come from the totals, since no figure needs them by thread.
  var found = Findings { by_threads: Writes { bytes: by_threads }, may_be_old }
  for _, member in @members {
    if member.may_be_in_an_heir() {
      found.in_doubt = found.in_doubt.plus(member.total())
    } else {
      found.before = found.before.plus(member.counted())
      found.after = found.after.plus(member.total())
    }
  }

  found
}
