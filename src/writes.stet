// A total of writing: its bytes, and how many write calls it took.
import ./counters { Count, Counters }

pub data Writes { bytes: Counters = Counters {}, call_count: Count = 0 }

pub fn Writes.plus(self, other: Writes) -> Writes {
  Writes { bytes: @bytes.plus(other.bytes), call_count: @call_count + other.call_count }
}

// Whether each figure is at least as high as the other's.
pub fn Writes.covers(self, other: Writes) -> Bool {
  @bytes.covers(other.bytes) and @call_count >= other.call_count
}

pub fn Writes.minus(self, other: Writes) -> Writes {
  require @covers(other)

  Writes { bytes: @bytes.minus(other.bytes), call_count: @call_count - other.call_count }
}

// How far each figure is above the other's, or zero if it isn't.
pub fn Writes.beyond(self, other: Writes) -> Writes { @highest(other).minus(other) }

// The higher value of each figure.
pub fn Writes.highest(self, other: Writes) -> Writes {
  Writes { bytes: @bytes.highest(other.bytes), call_count: max(@call_count, other.call_count) }
}
