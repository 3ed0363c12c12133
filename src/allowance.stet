// Compares the bytes that Linux counts toward storage with what the engine's write calls explain.
//
// Linux may cache a file in blocks of many pages. It counts a whole block when any of it changes,
// though the disk may only write the changed pages.
import ./samples { Sample }
import ./writes { Writes }

// A write call can begin and end in the middle of a page.
const bytes_per_call = 8192

// File systems dirty some pages of their own.
const margin_bytes = 1 << 20

pub data Excess { to_storage: Int, allowance: Int }

pub type Allowance {
  total: Writes = Writes {},  // the engine's, at the last sample
  setup: Writes? = none,      // the same, as the first batch began
}

pub fn Allowance.new() -> Allowance { Allowance {} }

pub fn Allowance.note_sample(edit self, sample: Sample) { @total = sample.total() }

// Call this when a batch begins or ends. All that came before the first is setup, and is left out.
pub fn Allowance.note_boundary(edit self) {
  if @setup is none { @setup = @total }
}

// Returns none unless the bytes toward storage are well above their allowance.
pub fn Allowance.excess(self) -> Excess? {
  Writes { bytes, call_count } = @total.minus(try @setup)
  allowance = bytes.write_calls + bytes_per_call * call_count
  if bytes.to_storage - allowance <= margin_bytes { return none }
  Excess { to_storage: bytes.to_storage, allowance }
}
