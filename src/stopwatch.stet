// The time that the program has spent watching the engine. It stands still while the program is
// held up, since processes can come and go meanwhile that no later sample shows.
import unix

pub type Elapsed = Duration where it >= 0s

// Timers and the scheduler are always a little late, and that shouldn't lengthen a wait.
const ordinary_delay = 10ms

pub type Stopwatch {
  pub readonly now: Duration = 0s,  // when a sample last began or ended
  interval: Duration,
  read_at: MonotonicTime,
  worked: Duration,
}

pub fn Stopwatch.new(interval: Duration) -> Stopwatch {
  Stopwatch { interval, read_at: Clock.monotonic(), worked: processor_time() }
}

pub fn Stopwatch.begin_sample(edit self) { _ = @advance(@interval) }

// Returns how long the sample took.
pub fn Stopwatch.end_sample(edit self) -> Elapsed { @advance(0s) }

// Any time beyond what the program worked, and was meant to rest, is time that it was held up.
fn Stopwatch.advance(edit self, rest: Duration) -> Elapsed {
  (read_at, worked) = (Clock.monotonic(), processor_time())
  watched = min(read_at - @read_at, worked - @worked + rest + ordinary_delay)
  (@read_at, @worked) = (read_at, worked)
  @now += watched
  watched
}

fn processor_time() -> Duration {
  :ok(user, system, _) = Process.resource_usage() else panic("a process can read its own usage")
  1us * (user + system)
}
