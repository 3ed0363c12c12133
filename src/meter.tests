import ./helpers { reading, still, stored }

fn new_meter() -> Meter { Meter.new(still(stored(0))) }

// Each change's thread id, or none for the remainder, and its bytes to storage.
fn Meter.step(edit self, sample: Sample) -> List<(Int?, Int)> {
  @advance(sample).map(change => (change.thread?.id, Int(change.written.to_storage)))
}

test "what a thread wrote after it was last seen is unassigned" {
  var meter = new_meter()
  expect meter.step(still(stored(30), [reading(1, "a", stored(10)), reading(2, "b", stored(20))]))
    == [(1, 10), (2, 20)]
  expect meter.step(still(stored(38), [reading(1, "a", stored(11))])) == [(1, 1), (none, 7)]
}

test "a write that lands in the middle of a sample waits for its thread" {
  var meter = new_meter()
  busy = Sample { before: stored(10), threads: [reading(1, "a", stored(12))], after: stored(15) }
  expect meter.step(busy) == [(1, 12)]
  expect meter.step(still(stored(15), [reading(1, "a", stored(15))])) == [(1, 3)]
}

test "what was written before the first sample is left out" {
  var meter = Meter.new(still(stored(500), [reading(1, "a", stored(100))]))
  expect meter.step(still(stored(501), [reading(1, "a", stored(101))])) == [(1, 1)]
}

test "a new thread with an old id starts from zero" {
  var meter = new_meter()
  _ = meter.step(still(stored(10), [reading(2, "a", stored(10), start_time: 1)]))
  expect meter.step(still(stored(25), [reading(2, "a", stored(15), start_time: 2)])) == [(2, 15)]
}

test "a thread that takes over the main thread's id isn't counted twice" {
  var meter = new_meter()
  others = each(5, 50)
  total = stored(10 + others)
  _ = meter.step(still(total, [reading(1, "main", stored(10)), reading(2, "b", stored(others))]))
  expect meter.step(still(total, [reading(1, "main", stored(others))])) == []
  expect meter.step(still(total.plus(stored(1)), [reading(1, "main", stored(others + 1))]))
    == [(1, 1)]
}

test "a total that falls is refused" {
  var meter = new_meter()
  _ = meter.step(still(stored(10)))
  expect meter.step(still(stored(9))) fails WentBackward {}
}

// A model of the kernel, whose threads write and exit in the middle of samples.
type Slot = Int where 0 <= it < 3
type Step = write(Slot, u16) | exit(Slot) | go_on_reading

test "a thread is charged exactly what it had written when it was last read" (steps: List<Step>) {
  var meter = new_meter(), total = 0, ids = [0, 1, 2], written = Map<Int, Int>()
  var last_read = Map<Int, Int>(), charged = Map<Int, Int>(), unassigned = 0
  var sample = still(stored(0))
  for step in steps {
    match step {
      :write(slot, bytes) => {
        written.get_or_insert(ids[slot], 0) += bytes
        total += bytes
      }
      :exit(slot) => ids[slot] += 3
      :go_on_reading if sample.threads.size < 3 => {
        id = ids[sample.threads.size]
        sample.threads.push(reading(id, "t", stored(written.get(id) else 0)))
      }
      :go_on_reading => {
        for each in sample.threads {
          if not each.usage.written.is_zero() {
            last_read[each.thread.id] = each.usage.written.to_storage
          }
        }

        for (id, bytes) in meter.step(Sample { ..sample, after: stored(total) }) {
          if id is some(thread) {
            charged.get_or_insert(thread, 0) += bytes
          } else {
            unassigned += bytes
          }
        }

        expect charged == last_read
        expect sample.before.to_storage <= charged.values().sum() + unassigned <= total
        sample = still(stored(total))
      }
    }
  }
}
