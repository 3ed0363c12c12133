// Tells the user when the workload is suspended, since the run would otherwise just hang.
import unix
import ./procfs

// This doesn't go by the samples, which may be far apart.
const time_between_looks = 50ms

const long_enough = 1s

const notice = "bytes-asked: the workload is suspended, and the run is waiting for it."
  + " A workload can't use the terminal, even to ask for a password\n"

data Suspension { id: Int, since: MonotonicTime, is_pointed_out: Bool = false }

pub type Suspensions { pid: Int, next_look: MonotonicTime, current: Suspension? = none }

pub fn Suspensions.new(pid: Int) -> Suspensions {
  Suspensions { pid, next_look: Clock.monotonic() }
}

// Returns how soon to call this again.
pub fn Suspensions.watch(edit self) -> Duration {
  now = Clock.monotonic()
  if now >= @next_look {
    @next_look = now + time_between_looks
    @look(now)
  }

  @next_look - now
}

// The figures don't depend on this, so a failure to read or to write doesn't end the run.
fn Suspensions.look(edit self, now: MonotonicTime) {
  id = procfs.suspension(@pid) catch _ { return }
  if id != @current?.id {
    @current = id.map(new => Suspension { id: new, since: Clock.monotonic() })
  }

  edit suspension = @current else return
  if suspension.is_pointed_out or now - suspension.since < long_enough { return }
  suspension.is_pointed_out = true
  _ = Stderr.write(notice)
}
