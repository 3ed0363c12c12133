// Books every byte of the process's total under one account and one thread, or the remainder.
import ./counters { Counter, Counters, adds_up }
import ./exits { Exits }
import ./meter { Change, Meter, charged, charged_to_id }
import ./roles { Roles }
import ./samples { Reading, Sample, Thread, has_no_repeats }
import ./timeline { Account, Timeline }

// With no thread, it holds the remainder.
pub data Cell { account: Account, thread: Thread? }

pub type Ledger {
  pub timeline: Timeline = Timeline.new(),
  pub readonly roles: Roles,
  pub readonly meter: Meter,
  pub readonly exits: Exits,
  pub readonly cells: Map<Cell, Counters> = Map(),
  pub readonly thread_names: Set<Text> = Set(),
}
  claim adds_up(@cells.values(), cell => cell, @meter.counted.minus(@meter.start))
  // No batch's own work includes a cleanup thread's.
  claim every cell, _ in @cells {
    if cell.account is :during(_) and cell.thread is some(thread) { not @roles.is_cleanup(thread) }
  }
  // Over the whole run, each thread has just what its own counters show.
  claim if @meter.has_believed_all {
    every id: Int, counter: Counter {
      booked(@cells, cell => cell.thread?.id == id, counter) == @meter.rise_since_start(id, counter)
    }
  }

// Whether the batches and spells that were over in `earlier` are as they were, with the same bytes.
pub spec fn Ledger.continues(self, earlier: Ledger) -> Bool {
  @timeline.continues(earlier.timeline) and every cell: Cell {
    if earlier.timeline.has_closed(cell.account) { @cells.get(cell) == earlier.cells.get(cell) }
  }
}

// The bytes in some of the cells.
pub spec fn booked(
  cells: Map<Cell, Counters>,
  is_wanted: fn(Cell) -> Bool,
  counter: Counter,
) -> Int {
  cells.entry_list().sum(each => if is_wanted(each.key) { each.value.get(counter) } else { 0 })
}

pub spec fn Ledger.booked_to(self, thread: Thread?, counter: Counter) -> Int {
  booked(@cells, cell => cell.thread == thread, counter)
}

spec fn amount_in(cells: Map<Cell, Counters>, cell: Cell) -> Counters {
  cells.get(cell) else Counters {}
}

spec fn has_same_unknown(cells: Map<Cell, Counters>, earlier: Map<Cell, Counters>) -> Bool {
  every cell: Cell {
    if cell.thread is none and cell.account is :during(_) { cells.get(cell) == earlier.get(cell) }
  }
}

spec fn has_same_unassigned_cleanup(
  cells: Map<Cell, Counters>,
  earlier: Map<Cell, Counters>,
) -> Bool {
  every cell: Cell {
    if cell.thread is none and cell.account is :cleanup(_) { cells.get(cell) == earlier.get(cell) }
  }
}

// Where a sample's bytes may go. Cleanup is never for a span that leaves out the latest batch.
spec fn may_grow(
  timeline: Timeline,
  roles: Roles,
  cell: Cell,
  from: Counters,
  to: Counters,
) -> Bool {
  from == to or match cell.account {
    :during(batch) => timeline.is_running(batch)
    :cleanup(spell) => timeline.is_under_way(spell)
      and timeline.spells[spell].last == timeline.batches.size - 1
      and (not timeline.is_open
        or cell.thread is none
        or (cell.thread is some(thread) and roles.is_cleanup(thread)))
    :outside => timeline.batches.is_empty()
      or (not timeline.is_open
        and from.to_storage == to.to_storage
        and from.canceled == to.canceled)
  }
}

// Whether the engine can't have been quiet since the last sample. Anything that reached storage or
// was canceled counts, whoever did it and whatever the threads' readings say.
pub spec fn Ledger.shows_work(self, sample: Sample) -> Bool {
  sample.after.to_storage > @meter.latest.to_storage
    or sample.after.canceled > @meter.latest.canceled
    or (@meter.can_believe(sample) and any reading in sample.threads { @has_worked(reading) })
}

// So does a page of write calls, and for a cleanup thread, any write call or a page of reads.
spec fn Ledger.has_worked(self, reading: Reading) -> Bool {
  write_calls = @meter.rise(reading, :write_calls)
  bytes_read = reading.usage.bytes_read - @meter.previous(reading).bytes_read
  write_calls >= 4096
    or (@roles.is_cleanup(reading.thread) and (write_calls > 0 or bytes_read >= 4096))
}

spec fn is_work(roles: Roles, change: Change) -> Bool {
  is_cleanup_thread = change.thread is some(thread) and roles.is_cleanup(thread)
  change.written.to_storage > 0
    or change.written.canceled > 0
    or change.written.write_calls >= 4096
    or (is_cleanup_thread and (change.written.write_calls > 0 or change.bytes_read >= 4096))
}

pub fn Ledger.new(roles: Roles, first: Sample) -> Ledger {
  Ledger { roles, meter: Meter.new(first), exits: Exits.new(first.threads) }
}

// What the kernel counted for the whole process, from the first sample to the last.
pub fn Ledger.process_total(self) -> Counters { @meter.latest.minus(@meter.start) }

pub fn Ledger.record(edit self, sample: Sample, now: Duration) {
  claim @meter.start == old @meter.start
  claim if succeeds { @meter.latest == sample.after }
  claim @continues(old self)

  // A thread gets no more than its counters rose, and all of that if the sample can be believed.
  claim if succeeds and has_no_repeats(sample.threads) {
    every thread: Thread, counter: Counter {
      gain = @booked_to(thread, counter) - (old self).booked_to(thread, counter)
      rise = (old @meter).rise_of(thread, sample.threads, counter)
      if (old @meter).can_believe(sample) { gain == rise } else { gain <= rise }
    }
  }

  claim @timeline.batches == old @timeline.batches and @timeline.is_open == old @timeline.is_open
  claim every cell: Cell {
    may_grow(@timeline, @roles, cell, amount_in(old @cells, cell), amount_in(@cells, cell))
  }

  // If only cleanup threads have exited, no batch's own work gains any of the remainder.
  spec is_left_by_cleanup = (old @exits).are_all_cleanup(old @roles, sample)
  claim if is_left_by_cleanup { has_same_unknown(@cells, old @cells) }
  claim if succeeds { @exits.threads == sample.threads }

  // Otherwise an open batch keeps it all, unless it may be what they left at an earlier sample.
  spec may_be_late = not (old @exits).are_any(sample) and not (old @exits).hidden.is_zero()
  claim if @timeline.is_open and not is_left_by_cleanup and not may_be_late {
    has_same_unassigned_cleanup(@cells, old @cells)
  }

  // Work starts the quiet period over, and nothing moves it to another time.
  claim if succeeds and (old self).shows_work(sample) { @timeline.is_busy_at(now) }
  claim @timeline.last_busy == now or @timeline.last_busy == old @timeline.last_busy

  // A sample can't make the engine count as settled.
  claim if @timeline.is_settled { old @timeline.is_settled }

  earlier_remainder = @meter.remainder
  changes = @meter.advance(sample)
  remainder = @meter.remainder.minus(earlier_remainder)
  is_remainder_cleanup = @exits.note_sample(@roles, sample, remainder, @meter.uncounted())
  for at, change in changes {
    invariant @cells.values().sum(cell => cell.write_calls)
      == old @cells.values().sum(cell => cell.write_calls)
        + changes[..at].sum(done => done.written.write_calls)
    invariant @cells.values().sum(cell => cell.to_storage)
      == old @cells.values().sum(cell => cell.to_storage)
        + changes[..at].sum(done => done.written.to_storage)
    invariant @cells.values().sum(cell => cell.canceled)
      == old @cells.values().sum(cell => cell.canceled)
        + changes[..at].sum(done => done.written.canceled)
    invariant every thread: Thread, counter: Counter {
      booked(@cells, cell => cell.thread == thread, counter)
        == booked(old @cells, cell => cell.thread == thread, counter)
          + charged(changes[..at], thread, counter)
    }

    invariant every id: Int, counter: Counter {
      booked(@cells, cell => cell.thread?.id == id, counter)
        == booked(old @cells, cell => cell.thread?.id == id, counter)
          + charged_to_id(changes[..at], id, counter)
    }

    invariant @timeline.continues(old @timeline)
    invariant every cell: Cell {
      if (old @timeline).has_closed(cell.account) { @cells.get(cell) == (old @cells).get(cell) }
    }

    invariant every cell: Cell {
      may_grow(@timeline, @roles, cell, amount_in(old @cells, cell), amount_in(@cells, cell))
    }

    invariant if is_remainder_cleanup { has_same_unknown(@cells, old @cells) }
    invariant if @timeline.is_open and not is_remainder_cleanup {
      has_same_unassigned_cleanup(@cells, old @cells)
    }

    invariant @timeline.last_busy == now or @timeline.last_busy == old @timeline.last_busy
    invariant if @timeline.is_settled { old @timeline.is_settled }
    invariant @timeline.is_busy_at(now) or every done in changes[..at] { not is_work(@roles, done) }

    is_cleanup_thread = match change.thread {
      some(thread) => @roles.is_cleanup(thread)
      none => is_remainder_cleanup
    }

    if is_cleanup_thread { @timeline.note_cleanup_reads(change.bytes_read, now) }
    if change.written.is_zero() { continue }
    account = @timeline.charge(change.written, is_cleanup_thread, now)
    edit amount = @cells.get_or_insert(Cell { account, thread: change.thread }, Counters {})
    amount = amount.plus(change.written)
  }

  // What was written after its thread was read is only booked at the next sample. But the engine
  // wasn't quiet in this one.
  if @meter.uncounted().touches_storage() { @timeline.note_work(now) }

  @thread_names.extend(sample.threads.map(reading => copy reading.thread.name))
}

pub fn Ledger.closed(take self, now: Duration) -> Ledger {
  @close(now)
  self
}

// Books what was written in the middle of the last sample, since no later one will find its thread.
pub fn Ledger.close(edit self, now: Duration) {
  claim @process_total() == (old self).process_total()
  claim @continues(old self)
  claim adds_up(@cells.values(), cell => cell, @process_total())
  claim every thread: Thread, counter: Counter {
    @booked_to(thread, counter) == (old self).booked_to(thread, counter)
  }

  claim @meter.has_believed_all == old @meter.has_believed_all
  claim every id: Int, counter: Counter {
    @meter.rise_since_start(id, counter) == (old @meter).rise_since_start(id, counter)
  }

  @record(Sample { before: @meter.latest, threads: [], after: @meter.latest }, now) catch _ {
    panic("a total that stays the same hasn't gone backward")
  }
}
