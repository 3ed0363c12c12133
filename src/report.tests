import ./helpers { reading, still, stored }

// A run of an engine with two threads, whose samples are never caught in the middle of a write.
type Run {
  ledger: Ledger = Ledger.new(Roles { cleanup: ["gc*"] }, still(stored(0))) catch _ {
    panic("new")
  },
  written: Map<Writer, Counters> = Map(),
  now: Duration = 0s,
}

type Writer = main | gc | exited_thread

fn Run.write(edit self, writer: Writer, counters: Counters) {
  @written[writer] = (@written.get(writer) else Counters {}).plus(counters)
  var all = Counters {}
  for _, each in @written { all = all.plus(each) }
  threads = [
    reading(1, "main", @written.get(:main) else Counters {}),
    reading(2, "gc-1", @written.get(:gc) else Counters {}),
  ]

  @ledger.record(still(all, threads), @now)
}

fn Run.batch(edit self, useful_bytes: Count, written: Count) {
  @ledger.timeline.begin("batch")
  @write(:main, stored(written))
  @ledger.timeline.end(useful_bytes, @now)
}

fn Run.settle(edit self) {
  @now += 1s
  _ = @ledger.timeline.try_to_settle(@now, 1s)
}

fn Run.report(self, file_system_counts: Bool = true) -> Report {
  build(@ledger, @now, file_system_counts)
}

fn Section.outline(self) -> Text {
  title = if @batches is some(span) { "{span.first}-{span.last}" } else { "outside" }
  lines = @lines.map(line => "{line.work} {line.role else "?"} {line.factor?.gross else -1.0}")
  "{title} {@factor?.gross else -1.0}: {lines.join(", ")}"
}

test "the factor is given by batch and by role, with shared cleanup by itself" {
  var run = Run {}
  run.write(:main, stored(9000))
  run.batch(100, 200)
  run.write(:gc, stored(300))
  run.write(:exited_thread, stored(5000))
  run.settle()
  run.batch(100, 400)
  run.batch(200, 0)
  run.write(:gc, stored(900))

  report = run.report()
  expect report.sections.map(section => section.outline()) == [
    "0-0 55: foreground main 2, cleanup gc 3, cleanup ? 50",
    "1-1 4: foreground main 4",
    "2-2 0: ",
    "1-2 3: cleanup gc 3",
    "outside -1: outside main -1",
  ]
  expect report.factor?.gross == 17.0 and report.measured == stored(6800)
  expect report.roles.map(line => line.factor?.gross) == [1.5, 3.0, 12.5, none]
  expect report.threads.map(line => line.written) == [stored(9600), stored(1200)]
  expect report.unassigned == stored(5000) and report.process_total == stored(15800)
}

test "a batch with no useful bytes has no factor, but its cost is in the whole run's" {
  var run = Run {}
  run.batch(0, 100)
  run.batch(50, 100)
  expect run.report().sections.map(section => section.factor?.gross) == [none, 2.0]
  expect run.report().factor?.gross == 4.0
}

test "a batch that never ended leaves the whole run without a factor" {
  var run = Run {}
  run.batch(50, 100)
  run.ledger.timeline.begin("cut short")
  run.write(:main, stored(100))
  expect run.report().sections.map(section => section.factor?.gross) == [2.0, none]
  expect run.report().factor is none
}

test "without storage counts there's no factor" {
  (file_system_counts, to_storage) = each((false, 4096), (true, 0))
  var run = Run {}
  run.batch(50, 0)
  run.write(:gc, Counters { write_calls: 5000, to_storage })
  report = run.report(file_system_counts)
  expect not report.has_storage_counts and report.factor is none
}

type Step = begin | end | write(Writer, u8) | settle

// A write, with the batches that may have caused it, and the spell that it was in.
data Logged { first: Int, last: Int, cleanup_spell: Int?, bytes: Int }

test "each section has the bytes that a plain model gives it" (steps: List<Step>) {
  var run = Run {}, log = List<Logged>()
  var begun = 0, is_open = false, unsettled = List<Int>(), spell = 0
  for step in steps {
    match step {
      :begin => if not is_open {
        run.ledger.timeline.begin("batch")
        unsettled.push(begun)
        begun += 1
        is_open = true
      }
      :end => if is_open {
        run.ledger.timeline.end(10, run.now)
        is_open = false
      }
      :settle => if not is_open {
        run.settle()
        unsettled.clear()
        spell += 1
      }
      :write(writer, size) => {
        bytes = Int(size) + 1
        run.write(writer, stored(bytes))
        if begun == 0 { continue }
        if is_open and writer is not :gc {
          log.push(Logged { first: begun - 1, last: begun - 1, cleanup_spell: none, bytes })
          continue
        }

        if unsettled.is_empty() {
          for batch in 0..begun { unsettled.push(batch) }
        }

        for edit earlier in log {
          if earlier.cleanup_spell == spell { earlier.last = begun - 1 }
        }

        log.push(Logged { first: unsettled[0], last: begun - 1, cleanup_spell: spell, bytes })
      }
    }
  }

  var expected = Map<(Int, Int), Int>(), found = Map<(Int, Int), Int>()
  for batch in 0..begun { expected[(batch, batch)] = 0 }
  for each in log {
    expected.get_or_insert((each.first, each.last), 0) += each.bytes
  }

  for section in run.report().sections {
    if section.batches is some(span) { found[(span.first, span.last)] = section.written.to_storage }
  }

  expect found == expected
}
