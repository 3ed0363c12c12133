// The engine that's measured, which is either in the workload's process or a server.
import error
import tasks
import ./procfs
import ./roles { Roles }
import ./samples { ProcessId, Sample }
import ./scope { Scope }
import ./workload { Workload }

// Where its first process is.
pub type Home =
  | workload
  | server(ProcessId)  // which was already running, and outlives the workload

pub type Engine { pub readonly home: Home, pub scope: Scope }

// Neither the counters of a setuid program nor those of an exiting one can be read. This is how
// long an exit may take, since a large process is slow to free its memory.
const exit_time = 30s

// They can also be hidden for just a moment, as when one of several threads calls exec.
const retry_time = 10ms

const unreadable = "the workload's counters can't be read any more"

pub fn Engine.in_workload(workload: Workload, has_descendants: Bool, roles: Roles) -> Engine {
  scope = Scope.new(workload.pid, has_descendants, roles, is_before_run: false)
    else fail error.other(unreadable)
  Engine { home: :workload, scope }
}

// Also returns the sample that the run starts from.
pub fn Engine.in_server(pid: Int, has_descendants: Bool, roles: Roles) -> (Engine, Sample) {
  // /proc answers for any thread's id, but a child only names its parent by the process's.
  if procfs.process_of(pid) is some(process) and process != pid {
    fail error.other("{pid} is a thread of process {process}, so pass --pid {process}")
  }

  id = procfs.running_process(pid) else fail error.other("there's no process {pid}")
  hidden = error.other("this user may not read the counters of process {pid}")
  var scope = Scope.new(pid, has_descendants, roles, is_before_run: true) else fail hidden
  first = scope.start_run() else fail hidden
  (Engine { home: :server(id), scope }, first)
}

// Returns none if the engine has gone with the workload, and has had its last sample.
pub fn Engine.sample(edit self, edit workload: Workload) -> Sample? {
  match @home {
    :workload => if workload.is_reaped() { none } else { @sample_workload(edit workload) }
    :server(id) => @sample_server(id)
  }
}

fn Engine.sample_server(edit self, id: ProcessId) -> Sample {
  if @scope.sample() is some(sample) and procfs.running_process(id.pid) == id { return sample }
  fail error.other("the engine exited, so its last writes may be missing")
}

fn Engine.sample_workload(edit self, edit workload: Workload) -> Sample {
  give_up_at = Clock.monotonic() + exit_time
  loop {
    if @scope.sample() is some(sample) { return sample }

    // Its last writes have to be booked now, before any announcement that it sent as it exited.
    if workload.exits_within(retry_time) { return @reap(edit workload) }
    if tasks.is_canceled() or Clock.monotonic() >= give_up_at { fail error.other(unreadable) }
  }
}

// Collects the workload that the engine was in, and returns the engine's last sample.
pub fn Engine.reap(edit self, edit workload: Workload) -> Sample {
  require @home is :workload

  @scope.reap(edit workload) else fail error.other(unreadable)
}
