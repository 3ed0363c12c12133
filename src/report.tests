import ./helpers { reading, settles, still, stored }

// A run of an engine with two threads, whose samples are never caught in the middle of a write.
type Run {
  ledger: Ledger = Ledger.new(Roles { cleanup: ["gc*"] }, still(stored(0))) catch _ {
    panic("new")
  },
  written: Map<Writer, Counters> = Map(),
  now: Duration = 0s,
}

type Writer = main | gc | exited_thread

fn Run.write(edit self, writer: Writer, counters: Counters) {
  @written[writer] = (@written.get(writer) else Counters {}).plus(counters)
  var all = Counters {}
  for _, each in @written { all = all.plus(each) }
  threads = [
    reading(1, "main", @written.get(:main) else Counters {}),
    reading(2, "gc-1", @written.get(:gc) else Counters {}),
  ]

  @ledger.record(still(all, threads), @now)
}

fn Run.batch(edit self, useful_bytes: Count, written: Count, name: Str = "batch") {
  @ledger.timeline.begin(name)
  @write(:main, stored(written))
  @ledger.timeline.end(useful_bytes, @now)
}

fn Run.settle(edit self) {
  @now += 1s
  _ = settles(edit @ledger.timeline, @now)
}

fn Run.report(self, file_system_counts: Bool = true) -> Report {
  build(@ledger, @now, file_system_counts)
}

fn Section.outline(self) -> Text {
  title = match @subject {
    :batch(at) => "{at}-{at}"
    :shared(span) => "{span.first}-{span.last}"
    :entry(name, count) => "{count} {name}{if @shares_cleanup { " + shared" } else { "" }}"
    :outside => "outside"
  }

  parts = @lines.map(line => "{line.work} {line.role else "?"} {line.factor?.gross else -1.0}")
  "{title} {@factor?.gross else -1.0}: {parts.join(", ")}"
}

fn Run.outline_by_name(self) -> List<Text> {
  @report().listing(:by_name).map(section => section.outline())
}

test "the factor is given by batch and by role, with shared cleanup by itself" {
  var run = Run {}
  run.write(:main, stored(9000))
  run.batch(100, 200)
  run.write(:gc, stored(300))
  run.write(:exited_thread, stored(5000))
  run.settle()
  run.batch(100, 400)
  run.batch(200, 0)
  run.write(:gc, stored(900))

  report = run.report()
  expect report.sections.map(section => section.outline()) == [
    "0-0 55: foreground main 2, cleanup gc 3, cleanup ? 50",
    "1-1 4: foreground main 4",
    "2-2 0: ",
    "1-2 3: cleanup gc 3",
    "outside -1: outside main -1",
  ]
  expect report.factor?.gross == 17.0 and report.measured == stored(6800)
  expect report.roles.map(line => line.factor?.gross) == [1.5, 3.0, 12.5, none]
  expect report.threads.map(line => line.written) == [stored(9600), stored(1200)]
  expect report.unassigned == stored(5000) and report.process_total == stored(15800)
}

test "a batch with no useful bytes has no factor, but its cost is in the whole run's" {
  var run = Run {}
  run.batch(0, 100)
  run.batch(50, 100)
  expect run.report().sections.map(section => section.factor?.gross) == [none, 2.0]
  expect run.report().factor?.gross == 4.0
}

test "a batch that never ended leaves the whole run without a factor" {
  var run = Run {}
  run.batch(50, 100)
  run.ledger.timeline.begin("cut short")
  run.write(:main, stored(100))
  expect run.report().sections.map(section => section.factor?.gross) == [2.0, none]
  expect run.report().factor is none
}

test "without storage counts there's no factor" {
  (file_system_counts, to_storage) = each((false, 4096), (true, 0))
  var run = Run {}
  run.batch(50, 0)
  run.write(:gc, Counters { write_calls: 5000, to_storage })
  report = run.report(file_system_counts)
  expect not report.has_storage_counts and report.factor is none
}

test "a name's batches are added up with their cleanup, even if they didn't run together" {
  var run = Run {}
  run.write(:main, stored(9000))
  run.batch(100, 200, "put")
  run.batch(100, 200, "put")
  run.write(:gc, stored(300))
  run.settle()
  for name in ["delete", "Put"] {
    run.batch(50, 100, name)
    run.settle()
  }

  run.batch(0, 600, "put")
  run.write(:gc, stored(500))
  expect run.outline_by_name() == [
    "3 put 9: foreground main 5, cleanup gc 4",
    "1 delete 2: foreground main 2",
    "1 Put 2: foreground main 2",
    "outside -1: outside main -1",
  ]
}

test "cleanup that overlaps several names stays shared, even if it begins and ends with one" {
  var run = Run {}
  run.batch(100, 100, "load")
  run.settle()
  for name in ["put", "get", "put"] { run.batch(100, 100, name) }
  run.write(:gc, stored(900))
  expect run.outline_by_name() == [
    "1 load 1: foreground main 1",
    "2 put + shared 1: foreground main 1",
    "1 get + shared 1: foreground main 1",
    "1-3 3: cleanup gc 3",
  ]
}

test "cleanup at shutdown is only a name's if the run had no other" {
  (first, expected): (Str, List<Text>) = each(
    ("put", ["2 put 4: cleanup gc 4"]),
    ("load", ["1 load + shared 0: ", "1 put + shared 0: ", "0-1 4: cleanup gc 4"]),
  )

  var run = Run {}
  for name in [first, "put"] {
    run.batch(100, 0, name)
    run.settle()
  }

  run.write(:gc, stored(800))
  expect run.outline_by_name() == expected
}

test "a name has no factor without useful bytes or storage counts, or if a batch never ended" {
  var run = Run {}
  for name in ["flush", "flush"] { run.batch(0, 100, name) }
  for name in ["load", "put"] { run.batch(50, 100, name) }
  run.ledger.timeline.begin("put")
  names = run.report().by_name().names
  expect names.map(each => each.useful_bytes) == [0, 50, none]
  expect names.map(each => each.factor?.gross) == [none, 2.0, none]
  expect run.report(false).by_name().names.all(each => each.factor is none)
}

expect Run {}.outline_by_name() == []

type Step = begin(Name) | end | write(Writer, u8) | settle
type Name = put | get

// A write, with the batches that may have caused it, and the spell that it was in.
data Logged { first: Int, last: Int, cleanup_spell: Int?, bytes: Int }

test "each section and each name has the bytes that a plain model gives it" (steps: List<Step>) {
  var run = Run {}, log = List<Logged>(), names = List<Name>()
  var begun = 0, is_open = false, unsettled = List<Int>(), spell = 0
  for step in steps {
    match step {
      :begin(name) => if not is_open {
        run.ledger.timeline.begin(name.name)
        names.push(name)
        unsettled.push(begun)
        begun += 1
        is_open = true
      }
      :end => if is_open {
        run.ledger.timeline.end(10, run.now)
        is_open = false
      }
      :settle => if not is_open {
        run.settle()
        unsettled.clear()
        spell += 1
      }
      :write(writer, size) => {
        bytes = Int(size) + 1
        run.write(writer, stored(bytes))
        if begun == 0 { continue }
        if is_open and writer is not :gc {
          log.push(Logged { first: begun - 1, last: begun - 1, cleanup_spell: none, bytes })
          continue
        }

        if unsettled.is_empty() {
          for batch in 0..begun { unsettled.push(batch) }
        }

        for edit earlier in log {
          if earlier.cleanup_spell == spell { earlier.last = begun - 1 }
        }

        log.push(Logged { first: unsettled[0], last: begun - 1, cleanup_spell: spell, bytes })
      }
    }
  }

  var expected = Map<(Int, Int), Int>(), found = Map<(Int, Int), Int>()
  for batch in 0..begun { expected[(batch, batch)] = 0 }
  for each in log {
    expected.get_or_insert((each.first, each.last), 0) += each.bytes
  }

  for section in run.report().sections {
    match section.subject {
      :batch(at) => found[(at, at)] = section.written.to_storage
      :shared(span) => found[(span.first, span.last)] = section.written.to_storage
      :entry(_, _) | :outside => {}
    }
  }

  expect found == expected

  by_name = run.report().by_name()
  var in_order = List<Name>()
  for name in names { _ = in_order.push_unique(name) }
  expect by_name.names.size == in_order.size
  for at, name in in_order {
    section = by_name.names[at]
    own = log.filter(each => names[each.first..each.last + 1].all(other => other == name))
    cleanup = section.lines.filter(line => line.work is :cleanup)
    count = names.count(other => other == name)
    expect section.subject == :entry(name.name, count)
    expect section.useful_bytes == if is_open and names.last() == name { none } else { 10 * count }
    expect section.written == stored(own.sum(each => each.bytes))
    expect section.lines.sum(line => line.written.to_storage) == section.written.to_storage
    expect cleanup.sum(line => line.written.to_storage)
      == own.filter(each => each.cleanup_spell is not none).sum(each => each.bytes)
    expect section.shares_cleanup
      == log.any(each => names[each.first..each.last + 1].has(name) and not own.has(each))
  }

  expect by_name.names.sum(each => each.written.to_storage)
      + by_name.others.sum(section => section.written.to_storage)
    == run.report().process_total.to_storage
}
