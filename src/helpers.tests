// Short ways to write samples.
import ./counters { Count, Counters }
import ./samples { Reading, Sample, Thread, Usage }

// The counters after writing this many bytes straight to storage.
pub fn stored(bytes: Count) -> Counters { Counters { write_calls: bytes, to_storage: bytes } }

pub fn reading(id: Int, name: Str, written: Counters, start_time: Int = 0) -> Reading {
  Reading { thread: Thread { id, name }, start_time, usage: Usage { written } }
}

// A sample during which nothing was written.
pub fn still(total: Counters, threads: [Reading] = []) -> Sample {
  Sample { before: total, threads, after: total }
}
