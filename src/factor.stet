// The multiplication factor: bytes of storage writing for each useful byte.
import ./counters { Count, Counters }

// `net` takes off the canceled writes. Linux charges those to whoever deletes the file, and not to
// whoever wrote it, so `net` can be negative.
pub data Factor { gross: F64, net: F64 }

// Returns none if the factor is unavailable.
pub fn factor_of(written: Counters, useful_bytes: Count?, has_storage_counts: Bool) -> Factor? {
  claim (result is not none) == (has_storage_counts and useful_bytes is some(bytes) and bytes > 0)

  useful = try useful_bytes
  if not has_storage_counts or useful == 0 { return none }
  Factor {
    gross: F64(written.to_storage) / F64(useful),
    net: F64(written.to_storage - written.canceled) / F64(useful),
  }
}

expect factor_of(Counters { write_calls: 7, to_storage: 8192, canceled: 4096 }, 128, true)
  == Factor { gross: 64.0, net: 32.0 }

expect factor_of(Counters { canceled: 4096 }, 1024, true) == Factor { gross: 0.0, net: -4.0 }
