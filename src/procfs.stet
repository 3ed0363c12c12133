// Reads the counters that Linux publishes in /proc.
import io
import unix
import ./census { Kernel, Sighting, Status }
import ./counters { Count, Counters }
import ./samples { ProcessId, Reading, Sample, Thread, Usage, has_no_repeats }
import ./writes { Writes }

pub data Malformed { file: Literal }

pub Malformed is Shown {
  fn text(self) -> LogLine { "a file named {@file} in /proc isn't in the expected format" }
}

// Returns none if the process has gone, or this user may not see its counters. Linux hides those of
// a process that's exiting from everyone but root.
pub fn sample(pid: Int, is_first: Bool = true) -> Sample? {
  claim if succeeds and result is some(found) { has_no_repeats(found.threads) }

  before = try process_total(pid)
  var threads = List<Reading>()
  ids = thread_ids(pid)
  for id in ids {
    invariant has_no_repeats(threads) and every each in threads { not _rest.has(each.thread.id) }

    if read_thread(pid, id, is_first) is some(reading) { threads.push(reading) }
  }

  after = try process_total(pid)
  Sample { before: before.written, threads, after: after.written, call_count: after.call_count }
}

// The process that has this id. Returns none if it has exited, even if it has yet to be waited for.
pub fn running_process(pid: Int) -> ProcessId? {
  found = try status(pid)
  if found.has_exited { none } else { ProcessId { pid, start_time: found.start_time } }
}

// The id of the process that a thread is in, or none if there's no such thread. A process's id is
// its main thread's.
pub fn process_of(thread_id: Int) -> Int? {
  number_field(try read_if_there("/proc/{thread_id}/status"), "Tgid", "status")
}

// Returns none unless the process is suspended, by a signal or a debugger. The number tells one
// suspension from the next, since it's how often a thread has given up its core.
pub fn suspension(pid: Int) -> Count? {
  var contents = try read_if_there("/proc/{pid}/status")

  // A main thread that has exited stays a zombie, so another has to answer for the process.
  if state_letter(contents) == 'Z' {
    other = try thread_ids(pid).keys().first_where(id => id != pid)
    contents = try read_if_there("/proc/{pid}/task/{other}/status")
  }

  if state_letter(contents) is not 'T' | 't' { return none }
  number_field(contents, "voluntary_ctxt_switches", "status")
}

fn state_letter(contents: [u8]) -> u8 {
  field(contents, "State")?.first() else fail Malformed { file: "status" }
}

pub fn survey(known: [ProcessId]) -> List<Sighting> {
  var linux = Linux {}
  census.survey(edit linux, known)
}

// Linux can be built without these lists, and every process would then seem to have no children.
pub fn lists_children() -> Bool {
  pid = Process.pid()
  read_if_there("/proc/{pid}/task/{pid}/children") is not none
}

data Linux {}

Linux is Kernel {
  fn status(edit self, pid: Int) -> Status? fails Malformed | io.Error { status(pid) }

  fn sample(edit self, pid: Int, is_first: Bool) -> Sample? fails Malformed | io.Error {
    sample(pid, is_first)
  }

  fn command_line(edit self, pid: Int) -> Text? fails io.Error { command_line(pid) }
  fn children(edit self, pid: Int) -> Set<Int> fails Malformed | io.Error { children(pid) }
}

pub fn status(pid: Int) -> Status? { parse_stat(try read_if_there("/proc/{pid}/stat")).status }

// Each argument ends in a zero byte, and a process that has set its title pads it with more.
fn command_line(pid: Int) -> Text? {
  arguments = try read_if_there("/proc/{pid}/cmdline")
  if arguments.is_empty() { return none }
  arguments.map(byte => if byte == 0 { u8(' ') } else { byte }).trim_end().utf8_lossy()
}

// A list can skip a child when another is waited for meanwhile, so this joins two.
fn children(pid: Int) -> Set<Int> {
  var pids = Set<Int>()
  for id in thread_ids(pid) {
    for _ in 0..2 {
      list = read_if_there("/proc/{pid}/task/{id}/children") else break
      if list.is_empty() { break }
      for word in list.words() {
        pids.add(word.to_int() else fail Malformed { file: "children" })
      }
    }
  }

  pids
}

// Whether any process of this process group has yet to exit.
pub fn is_group_running(group: Int) -> Bool {
  for name in io.list_names("/proc") {
    pid = name.to_int() else continue
    stat = parse_stat(read_if_there("/proc/{pid}/stat") else continue)
    if stat.group == group and not stat.status.has_exited { return true }
  }

  false
}

pub fn has_children(pid: Int) -> Bool {
  for id in thread_ids(pid) {
    if read_if_there("/proc/{pid}/task/{id}/children") is some(ids) and not ids.is_empty() {
      return true
    }
  }

  false
}

// This includes the threads that have exited, and the children that the process has waited for.
fn process_total(pid: Int) -> Usage? {
  if total_by_way_of(pid) is some(total) { return total }

  // Only root may read it under the id of a main thread that has exited, even if others go on.
  for id in thread_ids(pid) {
    if total_by_way_of(id) is some(total) { return total }
  }

  none
}

// Each thread has an unlisted folder at the top of /proc, which holds its whole process's counters.
fn total_by_way_of(id: Int) -> Usage? { parse_io(try read_if_there("/proc/{id}/io")) }

// This program may not read its own counters, or the kernel keeps none.
pub data NoCounters {}

pub NoCounters is Shown {
  fn text(self) -> LogLine {
    "/proc/self/io can't be read, so this system has no counters to sample"
  }
}

pub fn own_total() -> Usage { process_total(Process.pid()) else fail NoCounters {} }

// The part of this program's own total that isn't its threads'. When it waits for a child, that
// rises by the child's final total, which only root could read from the child itself.
pub fn own_remainder() -> Writes {
  loop {
    call_count = own_total().call_count
    own = sample(Process.pid()) else fail NoCounters {}
    if own.before != own.after or own.call_count != call_count { continue }
    var remainder = own.total()
    for reading in own.threads { remainder = remainder.minus(reading.usage.writes()) }
    return remainder
  }
}

// A listing can skip a thread when another exits meanwhile, so this joins two listings.
fn thread_ids(pid: Int) -> Set<Int> {
  var ids = Set<Int>()
  for _ in 0..2 {
    names = io.list_names("/proc/{pid}/task") catch e {
      if is_gone(e) { [] } else { fail e }
    }

    for name in names { ids.add(name.to_int() else fail Malformed { file: "task" }) }
  }

  ids
}

fn read_thread(pid: Int, id: Int, is_first: Bool) -> Reading? {
  claim if succeeds and result is some(reading) { reading.thread.id == id }

  usage = parse_io(try read_if_there("/proc/{pid}/task/{id}/io"))
  stat = parse_stat(try read_if_there("/proc/{pid}/task/{id}/stat"))

  // Threads inherit the main thread's name, so it gets one here that sets it apart from them.
  name = if is_first and id == pid { "main" } else { stat.name }
  Reading {
    thread: Thread { id, name },
    start_time: stat.status.start_time,
    usage,
    is_at_work: stat.is_at_work,
  }
}

fn read_if_there(path: Path) -> List<u8>? {
  FileInfo.forget_causes()
  io.read(path) catch e {
    if is_gone(e) { return none } else { fail e }
  }
}

// A thread that exits between the open and the read gives ESRCH.
fn is_gone(e: io.Error) -> Bool {
  e.reason is :missing | :denied or FileInfo.take_cause(e.reason)?.name() == "ESRCH"
}

fn parse_io(contents: [u8]) -> Usage {
  written = Counters {
    write_calls: io_field(contents, "wchar"),
    to_storage: io_field(contents, "write_bytes"),
    canceled: io_field(contents, "cancelled_write_bytes"),
  }

  Usage {
    written,
    bytes_read: io_field(contents, "rchar"),
    call_count: io_field(contents, "syscw"),
  }
}

fn io_field(contents: [u8], wanted: Str) -> Count { number_field(contents, wanted, "io") }

fn number_field(contents: [u8], wanted: Str, file: Literal) -> Count {
  digits = field(contents, wanted) else fail Malformed { file }
  parse_count(digits) else fail Malformed { file }
}

// Each line is "NAME: VALUE".
fn field(contents: [u8], wanted: Str) -> [u8]? {
  for line in contents.split('\n') {
    (name, some(value)) = line.cut(':') else continue
    if name == wanted.bytes { return value.trim() }
  }

  none
}

data Stat { name: Text, is_at_work: Bool, group: Int, status: Status }

const exiting_flag = 4  // PF_EXITING

// The line is "ID (NAME) STATE ...", and a name may have any bytes, even parentheses.
fn parse_stat(contents: [u8]) -> Stat {
  malformed = Malformed { file: "stat" }
  (_, some(from_name)) = contents.cut('(') else fail malformed
  (name, some(rest)) = from_name.cut_last(')') else fail malformed
  fields = rest.words().list()
  if fields.size < 20 { fail malformed }
  flags = fields[6].to_int() else fail malformed
  thread_count = fields[17].to_int() else fail malformed
  status = Status {
    start_time: fields[19].to_int() else fail malformed,
    parent_pid: fields[1].to_int() else fail malformed,
    is_exiting: (flags & exiting_flag) != 0,
    has_exited: fields[0] == "Z".bytes and thread_count <= 1,
    // One that's removed in the middle of the read has its old state, but no threads or parent.
    is_dead: fields[0] == "X".bytes or thread_count == 0,
    own_faults: parse_count(fields[7]) else fail malformed,
    waited_faults: parse_count(fields[8]) else fail malformed,
  }

  Stat {
    name: name.utf8_lossy(),
    is_at_work: fields[0] == "R".bytes or fields[0] == "D".bytes,
    group: fields[2].to_int() else fail malformed,
    status,
  }
}

fn parse_count(digits: [u8]) -> Count? { Count.of(try digits.to_int()) }
