// Books every byte of the process's total under one account and one thread, or the remainder.
import ./counters { Counters, adds_up }
import ./meter { Meter }
import ./roles { Roles }
import ./samples { Sample, Thread }
import ./timeline { Account, Timeline }

// With no thread, it holds the remainder.
pub data Cell { account: Account, thread: Thread? }

pub type Ledger {
  pub timeline: Timeline = Timeline.new(),
  pub readonly roles: Roles,
  pub readonly meter: Meter,
  pub readonly cells: Map<Cell, Counters> = Map(),
  pub readonly thread_names: Set<Text> = Set(),
}
  claim adds_up(@cells.values(), cell => cell, @meter.counted.minus(@meter.start))
  // No batch's own work includes a cleanup thread's.
  claim every cell, _ in @cells {
    if cell.account is :during(_) and cell.thread is some(thread) {
      not @roles.is_cleanup(thread.name)
    }
  }

pub fn Ledger.new(roles: Roles, first: Sample) -> Ledger {
  Ledger { roles, meter: Meter.new(first) }
}

// What the kernel counted for the whole process, from the first sample to the last.
pub fn Ledger.process_total(self) -> Counters { @meter.latest.minus(@meter.start) }

pub fn Ledger.record(edit self, sample: Sample, now: Duration) {
  claim @meter.start == old @meter.start
  claim if succeeds { @meter.latest == sample.after }

  changes = @meter.advance(sample)
  for at, change in changes {
    invariant @cells.values().sum(cell => cell.write_calls)
      == old @cells.values().sum(cell => cell.write_calls)
        + changes[..at].sum(done => done.written.write_calls)
    invariant @cells.values().sum(cell => cell.to_storage)
      == old @cells.values().sum(cell => cell.to_storage)
        + changes[..at].sum(done => done.written.to_storage)
    invariant @cells.values().sum(cell => cell.canceled)
      == old @cells.values().sum(cell => cell.canceled)
        + changes[..at].sum(done => done.written.canceled)

    is_cleanup_thread = change.thread is some(thread) and @roles.is_cleanup(thread.name)
    if is_cleanup_thread { @timeline.note_cleanup_reads(change.bytes_read, now) }
    if change.written.is_zero() { continue }
    account = @timeline.charge(change.written, is_cleanup_thread, now)
    edit booked = @cells.get_or_insert(Cell { account, thread: change.thread }, Counters {})
    booked = booked.plus(change.written)
  }

  for reading in sample.threads { @thread_names.add(reading.thread.name) }
}

// Books what was written in the middle of the last sample, since no later one will find its thread.
pub fn Ledger.close(edit self, now: Duration) {
  claim @process_total() == (old self).process_total()
  claim adds_up(@cells.values(), cell => cell, @process_total())

  @record(Sample { before: @meter.latest, threads: [], after: @meter.latest }, now) catch _ {
    panic("a total that stays the same hasn't gone backward")
  }
}
