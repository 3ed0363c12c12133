// Bounds the bytes of the remainder that are booked after the batch began or ended, though they
// were written before.
//
// The remainder is the process's total less its threads', which can't be read at the same instant.
// So a thread that writes during a sample hides as much of the remainder until a later one.
import ./counters { Counters }
import ./meter { Meter }

pub type Overdue {
  remainder: Counters = Counters {},  // the meter's, at the last sample
  hidden: Counters = Counters {},     // the most that's still to come from before the last boundary
  booked: Counters = Counters {},     // the most that has come late
}

pub fn Overdue.new() -> Overdue { Overdue {} }

// Call this when a batch begins or ends.
pub fn Overdue.note_boundary(edit self, meter: Meter) { @hidden = meter.uncounted() }

pub fn Overdue.note_sample(edit self, meter: Meter) {
  late = meter.remainder.minus(@remainder).lowest(@hidden)
  @remainder = meter.remainder
  @booked = @booked.plus(late)
  @hidden = @hidden.minus(late).lowest(meter.uncounted())
}

// What's still hidden counts too, since closing the ledger books it to the remainder.
pub fn Overdue.at_most(self) -> Counters { @booked.plus(@hidden) }
