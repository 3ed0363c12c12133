// One look at a process's counters and its threads'.
import ./counters { Count, Counters }
import ./writes { Writes }

pub data ProcessId { pid: Int, start_time: Int }

// `patterns` are the `cmd:` patterns that its command line matches. The line itself is left out,
// since an engine may change it at every query.
pub data Process {
  id: ProcessId,
  patterns: List<Text> = [],
  is_line_unseen: Bool = false,  // it's a descendant whose command line no sample has seen
}

// It only has a process if the engine may have several.
pub data Thread { id: Int, name: Text, process: Process? = none }

// What a thread or a process has done since it started.
pub data Usage {
  written: Counters = Counters {},
  bytes_read: Count = 0,
  call_count: Count = 0,  // how many write calls it has made
}

pub fn Usage.writes(self) -> Writes { Writes { bytes: @written, call_count: @call_count } }

// Linux reuses ids, so it takes the start time too to tell one thread from another.
pub data Reading {
  thread: Thread,
  start_time: Int,
  usage: Usage,
  is_at_work: Bool = false,  // it's running, ready to run or waiting on the disk
}

// The engine keeps running while it's read. So the process's total is read both `before` and
// `after` its threads, and their true sum is somewhere in between.
pub data Sample {
  before: Counters,
  threads: List<Reading>,
  after: Counters,
  call_count: Count = 0,  // the process's, as read with `after`
  // The last threads of the descendants whose last writes have just reached the total. That takes a
  // wait, which can come long after their exits.
  waited_for: List<Thread> = [],
}

// The process's total as the sample ended.
pub fn Sample.total(self) -> Writes { Writes { bytes: @after, call_count: @call_count } }

pub fn total_only(total: Counters, call_count: Count = 0) -> Sample {
  Sample { before: total, threads: [], after: total, call_count }
}

// No two threads have the same id at once.
pub spec fn has_no_repeats(readings: [Reading]) -> Bool {
  every j in 0..readings.size {
    every i in 0..j { readings[i].thread.id != readings[j].thread.id }
  }
}

pub spec fn is_among(reading: Reading, readings: [Reading]) -> Bool {
  any each in readings {
    each.thread.id == reading.thread.id and each.start_time == reading.start_time
  }
}
