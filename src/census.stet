// One look at each of an engine's processes, in an order that tells what's in whose total.
//
// A wait takes three steps. Linux marks the child as dead, adds its total to its parent's, and then
// removes it from /proc. Any of them can happen between two reads.
import ./counters { Count }
import ./samples { ProcessId, Sample }

// What anyone may see of a process, even if its counters are hidden.
pub data Status {
  start_time: Int,
  parent_pid: Int,
  is_exiting: Bool = false,  // or has exited, or its main thread has
  has_exited: Bool = false,
  is_dead: Bool = false,     // it's being waited for or removed at this moment
  own_faults: Count = 0,     // minor page faults
  waited_faults: Count = 0,  // those of all the processes that it has waited for
}

pub type Presence =
  | gone                    // before any total was read, so whoever waited for it shows that
  | leaving                 // during the census, so the totals may or may not include its own
  | there(Status, Sample?)  // after its ancestors were read, so their totals leave out its own

pub data Sighting {
  id: ProcessId,
  presence: Presence,
  found_under: ProcessId? = none,  // its parent, if it's new
  command_line: Text? = none,      // none if it's exiting
}

// Each read gives none, or no children, if the process has gone. So does `sample` if it's hidden.
pub trait Kernel {
  type Failure
  status(edit self, pid: Int) -> Status? fails Self.Failure
  sample(edit self, pid: Int, is_first: Bool) -> Sample? fails Self.Failure
  command_line(edit self, pid: Int) -> Text? fails Self.Failure
  children(edit self, pid: Int) -> Set<Int> fails Self.Failure
}

// `known` begins with the engine's first process, and has each of the others after its ancestors.
// The result has those, and then any new descendants.
pub fn survey<K: Kernel>(edit kernel: K, known: [ProcessId]) -> List<Sighting> {
  var sightings = List<Sighting>(), listed = Set<Int>()
  for id in known {
    is_gone = kernel.status(id.pid)?.start_time != id.start_time
    if not is_gone { listed.add(id.pid) }
    sightings.push(Sighting { id, presence: if is_gone { :gone } else { :leaving } })
  }

  var invisible = Set<Int>(), next = 0
  while next < sightings.size {
    at = next
    next += 1
    if sightings[at].presence is :gone { continue }
    id = copy sightings[at].id
    sample = kernel.sample(id.pid, at == 0)
    command_line = kernel.command_line(id.pid)
    children = kernel.children(id.pid)

    // This comes last, since it vouches for all that was read before it.
    status = kernel.status(id.pid) else continue
    if status.is_dead or status.start_time != id.start_time { continue }
    sightings[at].presence = :there(status, sample)
    sightings[at].command_line = command_line
    for pid in children {
      if listed.has(pid) { continue }
      start_time = kernel.status(pid)?.start_time else {
        invisible.add(pid)
        continue
      }

      listed.add(pid)
      child = ProcessId { pid, start_time }
      sightings.push(Sighting { id: child, presence: :leaving, found_under: id })
    }
  }

  // With hidepid, a process that hides its counters looks gone, except in its parent's list.
  for edit sighting in sightings {
    if sighting.presence is :gone and invisible.has(sighting.id.pid) {
      sighting.presence = :leaving
    }
  }

  sightings
}
