// The three write counters that Linux keeps for each thread and each process.

pub type Count = Int where 0 <= it

pub data Counters {
  write_calls: Count = 0,  // bytes passed to write calls, whether to a file, a pipe or a socket
  to_storage: Count = 0,   // bytes sent toward storage, by dirtying a page or by direct I/O
  canceled: Count = 0,     // dirty bytes that a deletion or a truncation kept from storage
}

pub fn Counters.plus(self, other: Counters) -> Counters {
  Counters {
    write_calls: @write_calls + other.write_calls,
    to_storage: @to_storage + other.to_storage,
    canceled: @canceled + other.canceled,
  }
}

// Whether each counter is at least as high as the other's.
pub fn Counters.covers(self, other: Counters) -> Bool {
  @write_calls >= other.write_calls
    and @to_storage >= other.to_storage
    and @canceled >= other.canceled
}

pub fn Counters.minus(self, other: Counters) -> Counters {
  require @covers(other)

  Counters {
    write_calls: @write_calls - other.write_calls,
    to_storage: @to_storage - other.to_storage,
    canceled: @canceled - other.canceled,
  }
}

// How far each counter is above the other's, or zero if it isn't.
pub fn Counters.beyond(self, other: Counters) -> Counters { @minus(@lowest(other)) }

// The higher value of each counter.
pub fn Counters.highest(self, other: Counters) -> Counters {
  Counters {
    write_calls: max(@write_calls, other.write_calls),
    to_storage: max(@to_storage, other.to_storage),
    canceled: max(@canceled, other.canceled),
  }
}

// The lower value of each counter.
pub fn Counters.lowest(self, other: Counters) -> Counters {
  Counters {
    write_calls: min(@write_calls, other.write_calls),
    to_storage: min(@to_storage, other.to_storage),
    canceled: min(@canceled, other.canceled),
  }
}

pub fn Counters.is_zero(self) -> Bool { self == Counters {} }

pub fn Counters.touches_storage(self) -> Bool { @to_storage > 0 or @canceled > 0 }

// Lets one claim speak of all three counters.
pub type Counter = write_calls | to_storage | canceled

pub spec fn Counters.get(self, counter: Counter) -> Int {
  match counter {
    :write_calls => @write_calls
    :to_storage => @to_storage
    :canceled => @canceled
  }
}

// Whether the parts add up to the whole, in each of the three counters.
pub spec fn adds_up<T: Exact>(parts: [T], written: fn(T) -> Counters, whole: Counters) -> Bool {
  adds_up_with(Counters {}, parts, written, whole)
}

pub spec fn adds_up_with<T: Exact>(
  rest: Counters,
  parts: [T],
  written: fn(T) -> Counters,
  whole: Counters,
) -> Bool {
  parts.sum(part => written(part).write_calls) + rest.write_calls == whole.write_calls
    and parts.sum(part => written(part).to_storage) + rest.to_storage == whole.to_storage
    and parts.sum(part => written(part).canceled) + rest.canceled == whole.canceled
}
