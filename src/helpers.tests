// Short ways to write samples, and sessions and runs for tests to start from.
import ./counters { Count, Counters }
import ./ledger { Ledger }
import ./outcome { Outcome }
import ./recording { Recording }
import ./report { Report }
import ./roles { Roles }
import ./samples { Process, ProcessId, Reading, Sample, Thread, Usage }
import ./scope { Alone, Scope }
import ./session { Patience, Session }
import ./thread_rows { CommandLines }
import ./timeline { Timeline }

// The counters after writing this many bytes straight to storage.
pub fn stored(bytes: Count) -> Counters { Counters { write_calls: bytes, to_storage: bytes } }

pub fn reading(id: Int, name: Str, written: Counters, start_time: Int = 0) -> Reading {
  Reading { thread: Thread { id, name }, start_time, usage: Usage { written } }
}

// A sample during which nothing was written.
pub fn still(total: Counters, threads: [Reading] = []) -> Sample {
  Sample { before: total, threads, after: total }
}

// Whether it settles at a sample that takes no time and finds no thread at work. The quiet period
// is one second.
pub fn settles(edit timeline: Timeline, now: Duration) -> Bool {
  timeline.try_to_settle(now, took: 0s, quiet: 1s, is_cleanup_at_work: false)
}

pub const one_process: Scope = :alone(Alone { pid: 1 })

// Its quiet period is one second.
pub fn new_recording(roles: Roles = Roles {}, limit: Duration = forever) -> Recording {
  Recording.new(Session.new(Ledger.new(roles, still(stored(0))), Patience { quiet: 1s, limit }))
}

// Its first batch has just begun, at 1s.
pub fn recording_in_batch(roles: Roles = Roles {}, limit: Duration = forever) -> Recording {
  var recording = new_recording(roles, limit)
  recording.announce(:begin("a"), 0s)
  recording.observe(still(stored(0)), 1s, took: 0s)
  recording
}

// After some setup, a batch that settles, and then two that share their cleanup.
pub fn three_batches(last_name: Str = "delete") -> Ledger {
  var ledger = Ledger.new(Roles { cleanup: ["gc*"] }, still(stored(0)))
  ledger.record(still(stored(50), [reading(1, "main", stored(50))]), 0s)

  ledger.timeline.begin("load")
  ledger.record(still(stored(2057), [reading(1, "main", stored(2050))]), 1s)
  ledger.timeline.end(1000, 1s)
  _ = settles(edit ledger.timeline, 2s)

  for name in ["update", last_name] {
    ledger.timeline.begin(name)
    ledger.timeline.end(100, 3s)
  }

  cleaned = Counters { write_calls: 700, to_storage: 800, canceled: 200 }
  ledger.record(still(stored(2057).plus(cleaned), [reading(2, "gc-1", cleaned)]), 4s)
  ledger
}

pub fn outcome_of(
  report: Report,
  problems: [Text] = [],
  cautions: [Text] = [],
  command_lines: CommandLines? = none,
) -> Outcome {
  Outcome { report, problems, cautions, command_lines }
}

pub const child = ProcessId { pid: 7, start_time: 0 }

// One batch, in which a child's thread writes before and after its command line marks it as
// cleanup.
pub fn batch_with_child() -> Ledger {
  var ledger =
    Ledger.new(Roles { cleanup: ["cmd:gc"], has_command_patterns: true }, still(stored(0)))
  var writer = reading(8, "db", stored(10))
  ledger.timeline.begin("a")
  writer.thread.process = Process { id: child }
  ledger.record(still(stored(10), [writer]), 1s)
  writer.thread.process = Process { id: child, patterns: ["cmd:gc"] }
  writer.usage.written = stored(30)
  ledger.record(still(stored(30), [writer]), 2s)
  ledger
}
