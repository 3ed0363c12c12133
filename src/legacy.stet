// How to tell that a process was waited for, which Linux doesn't say.
//
// A wait adds the process's total and its page faults to those of the one that waits. So:
// - A process's *legacy* is the least that a wait for it would add.
// - Its *heirs* are the processes whose totals may come to include that.
// - A process's *gain* at a census is the most that waits can have added to it since the last.
// - Once a process has left, its heirs' gains are *offered* to it at each census, and add up.
// - When what's been offered covers its legacy, it's taken to have been waited for. Its legacy may
//   then be *arriving* at any census at which an heir gains.
import ./counters { Count, Counters }

// What a wait adds to the process that waits. Bytes can also come from its own exited threads, but
// it only gains these page faults by waiting.
pub data Legacy { written: Counters = Counters {}, faults: Count = 0 }

pub fn Legacy.plus(self, other: Legacy) -> Legacy {
  Legacy { written: @written.plus(other.written), faults: @faults + other.faults }
}

pub fn Legacy.minus(self, other: Legacy) -> Legacy {
  require @covers(other)

  Legacy { written: @written.minus(other.written), faults: @faults - other.faults }
}

pub fn Legacy.covers(self, other: Legacy) -> Bool {
  @written.covers(other.written) and @faults >= other.faults
}
