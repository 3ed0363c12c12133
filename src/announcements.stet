// The lines that a workload sends. It gets `reply` to each one, and has to wait for that.
import ./counters { Count }

pub type Announcement =
  | begin(Text)  // a batch with this name starts
  | end(Count)   // the open batch is over, and had this many useful bytes
  | settle       // hold the reply until cleanup has settled

pub const reply = "ok\n"

pub table Violation | message: Str {
  unknown           | "expected `begin NAME`, `end USEFUL_BYTES` or `settle`"
  bad_count         | "the useful bytes have to be a whole number, and total less than 2^63"
  batch_is_open     | "the last batch hasn't ended"
  no_batch_is_open  | "no batch has begun"
  did_not_wait      | "the workload didn't wait for the reply to the one before"
  unfinished_line   | "it doesn't end in a newline"
}

pub fn parse(line: [u8]) -> Announcement {
  text = line.utf8() else fail Violation.unknown
  (word, rest) = text.trim().cut(' ')
  match (word, rest) {
    ("begin", some(name)) => :begin(name.trim())
    ("end", some(digits)) => :end(parse_count(digits.trim()) else fail Violation.bad_count)
    ("settle", none) => :settle
    else => fail Violation.unknown
  }
}

fn parse_count(digits: Str) -> Count? { Count.of(try digits.parse_digits(10)) }

expect parse("begin small  updates\r") == :begin("small  updates")
expect parse("end 0") == :end(0) and parse("end 9223372036854775807") == :end(Int.max_value())
expect parse("settle") == :settle

test "a line that isn't an announcement is refused" {
  expect parse(each("", "begin", "begin ", "end", "settle now", "BEGIN a")) fails Violation.unknown
}

test "so is a count that isn't one" {
  count = each("-1", "+1", "1.5", "4k", "1 2", "9223372036854775808")
  expect parse("end {count}") fails Violation.bad_count
}
