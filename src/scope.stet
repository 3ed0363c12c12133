// Which processes make up the engine, and how those are sampled.
import tasks
import ./family { Family }
import ./procfs
import ./roles { Roles }
import ./samples { ProcessId, Sample, total_only }
import ./workload { Workload }

pub type Scope =
  | alone(Alone)    // just its first process
  | family(Family)  // that and all its descendants

pub data Alone {
  pid: Int,
  is_reaped: Bool = false,         // so its id may be another's by now
  has_had_children: Bool = false,  // at some boundary
}

// Returns none if the process can't be seen.
pub fn Scope.new(pid: Int, has_descendants: Bool, roles: Roles, is_before_run: Bool) -> Scope? {
  if not has_descendants { return :alone(Alone { pid }) }
  first = ProcessId { pid, start_time: try procfs.status(pid)?.start_time }
  :family(Family.new(first, roles, is_before_run))
}

// Like the other ways to sample, this returns none if the first process's counters can't be read.
pub fn Scope.sample(edit self) -> Sample? {
  match edit self {
    :alone(process) => procfs.sample(process.pid)
    :family(family) => {
      sightings = procfs.survey(family.known())
      if sightings[0].presence is :there(_, some(_)) { family.advance(sightings) } else { none }
    }
  }
}

// Returns the sample that the run starts from, for an engine that was running before it.
pub fn Scope.start_run(edit self) -> Sample? {
  // A child may be missed, or be waited for just after its parent is read. Its past then turns up
  // at a second sample, so the run starts from that.
  if self is :family(_) { _ = @sample() }
  first = try @sample()
  if edit self is :family(family) { family.start_run() }
  first
}

// Collects a workload that was the first process, and returns the engine's last sample.
pub fn Scope.reap(edit self, edit workload: Workload) -> Sample? {
  match edit self {
    :alone(process) => {
      process.is_reaped = true
      last_sample(edit workload)
    }
    :family(family) => {
      // Its status shows which of its children it waited for, and goes when it's reaped.
      var sightings = tasks.uncanceled(forever, () => procfs.survey(family.known()))
      last = last_sample(edit workload)
      :there(status, _) = copy sightings[0].presence else return none
      sightings[0].presence = :there(status, last)
      family.advance(sightings)
    }
  }
}

fn last_sample(edit workload: Workload) -> Sample {
  total = workload.reap()
  total_only(total.bytes, total.call_count)
}

// Call this when a batch begins or ends, or a wait for cleanup does. A child that isn't sampled
// only counts once it has been waited for, so what it has written will be booked late or not at
// all.
pub fn Scope.note_boundary(edit self) {
  match edit self {
    :alone(process) => if not process.has_had_children and not process.is_reaped {
      process.has_had_children = procfs.has_children(process.pid)
    }
    :family(family) => family.note_boundary()
  }
}

// Whether the last sample may have left out what a wait for a child added. One sample by itself may
// miss the wait altogether.
pub fn Scope.may_hide_a_wait(self, is_only_sample: Bool) -> Bool {
  self is :family(family) and (is_only_sample or family.is_in_doubt())
}
