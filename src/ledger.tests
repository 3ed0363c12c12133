import ./helpers { reading, settles, still, stored }
import ./samples { Usage }
import ./timeline { Span }

fn ledger_in_batch() -> Ledger {
  var ledger = Ledger.new(Roles { cleanup: ["gc"] }, still(stored(0)))
  ledger.timeline.begin("a")
  ledger
}

fn Ledger.summary(self) -> List<(Account, Int?, Int)> {
  @cells.map((cell, written) => (cell.account, cell.thread?.id, Int(written.to_storage)))
}

test "foreground work, cleanup and the remainder are kept apart" {
  var ledger = ledger_in_batch()
  ledger.record(
    still(stored(35), [reading(1, "main", stored(10)), reading(2, "gc", stored(20))]),
    1s,
  )
  ledger.record(still(stored(36), [reading(1, "main", stored(11))]), 2s)
  expect ledger.summary() == [(:during(0), 1, 11), (:cleanup(0), 2, 20), (:during(0), none, 5)]
}

test "closing books the bytes that came in the middle of the last sample" {
  var ledger = ledger_in_batch()
  threads = [reading(1, "main", stored(12))]
  ledger.record(Sample { before: stored(10), threads, after: stored(15) }, 1s)
  ledger.close(1s)
  expect ledger.summary() == [(:during(0), 1, 12), (:during(0), none, 3)]
  expect ledger.process_total() == stored(15)
}

test "only a cleanup thread's reading holds up settling" {
  (name, bytes_read, is_settled) = each(("gc", 4096, false), ("gc", 8, true), ("main", 4096, true))
  var ledger = ledger_in_batch(), reader = reading(2, name, stored(0))
  ledger.timeline.end(1, 0s)
  reader.usage = Usage { bytes_read }
  ledger.record(still(stored(0), [reader]), 5s)
  expect settles(edit ledger.timeline, 5s) == is_settled
  expect ledger.cells.is_empty()
}

test "cleanup that's seen to start before a batch isn't that batch's alone" {
  var ledger = ledger_in_batch(), reader = reading(2, "gc", stored(0))
  ledger.timeline.end(1, 0s)
  expect settles(edit ledger.timeline, 1s)

  // It starts by reading, or by a write that comes too late for its thread's reading.
  reader.usage = Usage { bytes_read: 4096 }
  ledger.record(
    each(still(stored(0), [reader]), Sample { ..still(stored(0)), after: stored(10) }),
    2s,
  )
  ledger.timeline.begin("b")
  reader.usage.written = stored(10)
  ledger.record(still(stored(10), [reader]), 2.1s)
  [(:cleanup(spell), some(2), 10)] = ledger.summary() else panic("it's the cleanup thread's")
  expect ledger.timeline.spells[spell] == Span { first: 0, last: 1 }
}

test "a cleanup thread that only the first sample saw leaves cleanup too" {
  var ledger =
    Ledger.new(Roles { cleanup: ["gc"] }, still(stored(0), [reading(2, "gc", stored(0))]))
  ledger.timeline.begin("a")
  ledger.record(still(stored(5)), 1s)
  expect ledger.summary() == [(:cleanup(0), none, 5)]
}

test "what comes with a wait is cleanup only if all the process's threads were" {
  (names, account) = each((["gc", "gc"], Account.cleanup(0)), (["gc", "db"], Account.during(0)))
  var ledger = ledger_in_batch()
  waited_for = names.map(name => Thread { id: 2, name })
  ledger.record(Sample { ..still(stored(5)), waited_for }, 1s)
  expect ledger.summary() == [(account, none, 5)]
}
