// Turns a series of samples into what each thread wrote between them. The part of the process's
// total that no thread accounts for is the remainder.
import ./counters { Count, Counter, Counters }
import ./samples { Reading, Sample, Thread, Usage, has_no_repeats, is_among }

// What a thread did since the last sample. With no thread, it's a part of the remainder.
pub data Change { thread: Thread?, written: Counters, bytes_read: Count = 0 }

// The process's total fell, which Linux's counters never do.
pub data WentBackward {}

pub WentBackward is Shown {
  fn text(self) -> LogLine { "the process's counters went backward" }
}

pub type Meter {
  pub readonly start: Counters,  // the process's total when measuring began
  pub readonly counted: Counters,  // `start`, plus every change that has been returned
  pub readonly latest: Counters,  // the process's total at the end of the last sample
  pub readonly remainder: Counters = Counters {},  // the changes so far that had no thread
  seen: Map<(Int, Int), Usage>,  // each thread's last reading, by its id and start time
  seen_first: ProofOnly<Map<(Int, Int), Usage>>,  // the same, when measuring began
  pub readonly has_believed_all: ProofOnly<Bool>,  // whether every sample could be believed
}
  claim @latest.covers(@counted) and @counted.covers(@start)

// Leaves out all that was written before `first`.
pub fn Meter.new(first: Sample) -> Meter {
  claim if succeeds {
    result.start == first.before and result.counted == first.before and result.latest == first.after
  }

  claim if succeeds and has_no_repeats(first.threads) {
    every reading in first.threads { result.previous(reading) == reading.usage }
  }

  claim if succeeds {
    result.has_believed_all
      and every id: Int, counter: Counter { result.rise_since_start(id, counter) == 0 }
  }

  claim if succeeds {
    every other: Reading {
      is_among(other, first.threads) or result.previous(other) == Usage {}
    }
  }

  if not first.after.covers(first.before) { fail WentBackward {} }
  seen = Map.of(first.threads, each => ((each.thread.id, each.start_time), each.usage))
  Meter {
    start: first.before,
    counted: first.before,
    latest: first.after,
    seen,
    seen_first: proof_only(seen),
    has_believed_all: proof_only(true),
  }
}

// What the process has written that no change has yet been returned for. There's none unless
// something was written during the last sample.
pub fn Meter.uncounted(self) -> Counters { @latest.minus(@counted) }

pub fn Meter.advance(edit self, sample: Sample) -> List<Change> {
  claim fails == not (sample.before.covers(old @latest) and sample.after.covers(sample.before))
  claim if fails { identical(self, old self) }
  claim @start == old @start
  claim if succeeds {
    @latest == sample.after and explains(result, old @counted, @counted)
  }

  // No thread is charged more than its own counters rose, whatever the rest of the sample says.
  claim if succeeds and has_no_repeats(sample.threads) {
    every thread: Thread, counter: Counter {
      charged(result, thread, counter) <= (old self).rise_of(thread, sample.threads, counter)
    }
  }

  // If the sample can be believed, each thread gets all of that.
  claim if succeeds and (old self).can_believe(sample) {
    every thread: Thread, counter: Counter {
      charged(result, thread, counter) == (old self).rise_of(thread, sample.threads, counter)
    }
  }

  // And the remainder only gets what the threads leave of the total that was read before them.
  claim if succeeds and (old self).can_believe(sample) {
    every counter: Counter {
      by_threads = (old @counted).get(counter) + (old self).total_rise(sample.threads, counter)
      charged(result, none, counter) == max(sample.before.get(counter) - by_threads, 0)
    }
  }

  // It gets that in one change, which has its reads too.
  claim if succeeds and (old self).can_believe(sample) {
    every reading in sample.threads { (old self).is_reported(reading, result) }
  }

  // The next rise is measured from this reading, so no byte is a thread's twice.
  claim if succeeds and has_no_repeats(sample.threads) {
    every reading in sample.threads { @previous(reading) == reading.usage }
  }

  // That also holds for a thread that this sample missed.
  claim every other: Reading {
    is_among(other, sample.threads) or @previous(other) == (old self).previous(other)
  }

  // So over many samples, a thread's changes come to its last reading less its first.
  claim if succeeds {
    @has_believed_all == (old @has_believed_all and (old self).can_believe(sample))
  }

  claim if succeeds and (old self).can_believe(sample) {
    every id: Int, counter: Counter {
      (old self).rise_since_start(id, counter) + charged_to_id(result, id, counter)
        == @rise_since_start(id, counter)
    }
  }

  if not (sample.before.covers(@latest) and sample.after.covers(sample.before)) {
    fail WentBackward {}
  }

  spec was = old self
  var changes = List<Change>(), counted = @counted
  for at, reading in sample.threads {
    spec done = sample.threads[..at]

    invariant sample.after.covers(counted) and counted.covers(@counted)
    invariant explains(changes, @counted, counted)
    invariant every change in changes { change.thread is not none }
    invariant if has_no_repeats(sample.threads) {
      every i, each in sample.threads {
        @previous(each) == if i < at { each.usage } else { was.previous(each) }
      }
    }

    invariant if has_no_repeats(sample.threads) {
      every thread: Thread, counter: Counter {
        charged(changes, thread, counter) <= was.rise_of(thread, done, counter)
      }
    }

    invariant if was.can_believe(sample) {
      every thread: Thread, counter: Counter {
        charged(changes, thread, counter) == was.rise_of(thread, done, counter)
      }
    }

    invariant if was.can_believe(sample) {
      every counter: Counter {
        counted.get(counter) == @counted.get(counter) + was.total_rise(done, counter)
      }
    }

    invariant if was.can_believe(sample) {
      every id: Int, counter: Counter {
        shown(was.seen, id, counter) + charged_to_id(changes, id, counter)
          == shown(@seen, id, counter)
      }
    }

    invariant if was.can_believe(sample) {
      every each in done { was.is_reported(each, changes) }
    }

    invariant every other: Reading {
      is_among(other, done) or @previous(other) == was.previous(other)
    }

    key = (reading.thread.id, reading.start_time)
    change = thread_change(@seen.get(key) else Usage {}, reading, sample.after.minus(counted))
    @seen[key] = reading.usage
    if change is some(found) {
      counted = counted.plus(found.written)
      changes.push(found)
    }
  }

  // Going by `after` would call bytes unassigned that a thread wrote just after it was read, and
  // that the next sample will find. Only what's missing from `before` can't turn up later.
  @counted = counted.highest(sample.before)
  @latest = sample.after
  @has_believed_all = proof_only(@has_believed_all and was.can_believe(sample))
  if @counted != counted {
    written = @counted.minus(counted)
    @remainder = @remainder.plus(written)
    changes.push(Change { thread: none, written })
  }

  changes
}

// Returns none if the thread did nothing, or if its reading can't be believed. A thread that calls
// exec takes over the main thread's id, so that id's counters may fall, or rise by more than
// `room`, which is all that the process has left to account for. Its bytes then go to the
// remainder.
fn thread_change(previous: Usage, reading: Reading, room: Counters) -> Change? {
  claim if result is some(change) {
    change.thread == reading.thread
      and previous.written.plus(change.written) == reading.usage.written
      and room.covers(change.written)
  }

  if reading.usage == previous or not reading.usage.written.covers(previous.written) { return none }
  written = reading.usage.written.minus(previous.written)
  if not room.covers(written) { return none }
  bytes_read = try Count.of(reading.usage.bytes_read - previous.bytes_read)
  Change { thread: reading.thread, written, bytes_read }
}

// Whether the changes are exactly the difference between two totals.
pub spec fn explains(changes: [Change], from: Counters, to: Counters) -> Bool {
  from.write_calls + changes.sum(change => change.written.write_calls) == to.write_calls
    and from.to_storage + changes.sum(change => change.written.to_storage) == to.to_storage
    and from.canceled + changes.sum(change => change.written.canceled) == to.canceled
}

// What the changes give to one thread, or with none, to the remainder.
pub spec fn charged(changes: [Change], thread: Thread?, counter: Counter) -> Int {
  changes.sum(change => if change.thread == thread { change.written.get(counter) } else { 0 })
}

// What they give to the thread with this id, under any name.
pub spec fn charged_to_id(changes: [Change], id: Int, counter: Counter) -> Int {
  changes.sum(change => if change.thread?.id == id { change.written.get(counter) } else { 0 })
}

// A thread's last reading, less the one that it had when measuring began. If the id was reused,
// this covers all the threads that had it.
pub spec fn Meter.rise_since_start(self, id: Int, counter: Counter) -> Int {
  shown(@seen, id, counter) - shown(@seen_first, id, counter)
}

spec fn shown(seen: Map<(Int, Int), Usage>, id: Int, counter: Counter) -> Int {
  seen.entry_list().sum(each => if each.key.0 == id { each.value.written.get(counter) } else { 0 })
}

// The same thread's last reading. One that's new starts from zero.
pub spec fn Meter.previous(self, reading: Reading) -> Usage {
  @seen.get((reading.thread.id, reading.start_time)) else Usage {}
}

// How far a counter has risen since that.
pub spec fn Meter.rise(self, reading: Reading, counter: Counter) -> Int {
  max(reading.usage.written.get(counter) - @previous(reading).written.get(counter), 0)
}

pub spec fn Meter.rise_of(self, thread: Thread, readings: [Reading], counter: Counter) -> Int {
  readings.sum(reading => if reading.thread == thread { @rise(reading, counter) } else { 0 })
}

pub spec fn Meter.total_rise(self, readings: [Reading], counter: Counter) -> Int {
  readings.sum(reading => @rise(reading, counter))
}

pub spec fn Meter.is_reported(self, reading: Reading, changes: [Change]) -> Bool {
  previous = @previous(reading)
  reading.usage == previous or any change in changes {
    change.thread == reading.thread
      and change.bytes_read == reading.usage.bytes_read - previous.bytes_read
      and every counter: Counter { change.written.get(counter) == @rise(reading, counter) }
  }
}

// Whether no thread's counters fell, and together they rose by no more than the process has left to
// account for.
pub spec fn Meter.can_believe(self, sample: Sample) -> Bool {
  has_no_repeats(sample.threads)
    and every reading in sample.threads {
      reading.usage.written.covers(@previous(reading).written)
        and reading.usage.bytes_read >= @previous(reading).bytes_read
    }
    and every counter: Counter {
      @counted.get(counter) + @total_rise(sample.threads, counter) <= sample.after.get(counter)
    }
}
