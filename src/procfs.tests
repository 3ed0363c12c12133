import system { FakeDisk }

fn io_text(write_calls: Int, to_storage: Int, canceled: Int) -> Text {
  """
    rchar: 7
    wchar: {write_calls}
    syscr: 10
    syscw: 11
    read_bytes: 12
    write_bytes: {to_storage}
    cancelled_write_bytes: {canceled}

    """
}

fn stat_text(name: Str) -> Text {
  "41 ({name}) S 1 40 40 0 -1 4227072 2829 6630 18 2 6 1 3 3 20 0 2 0 35640 0 0\n"
}

// Thread 42 is listed, but exits before its name is read.
fn machine() -> FakeDisk {
  var disk = FakeDisk.new()
  disk.files["/proc/40/io"] = io_text(900, 8192, 4096).bytes
  disk.files["/proc/40/task/40/io"] = io_text(100, 0, 0).bytes
  disk.files["/proc/40/task/40/stat"] = stat_text("engine").bytes
  disk.files["/proc/40/task/41/io"] = io_text(500, 4096, 0).bytes
  disk.files["/proc/40/task/41/stat"] = stat_text("compact").bytes
  disk.files["/proc/40/task/42/io"] = io_text(1, 0, 0).bytes
  disk
}

with Fs, Disk, FileInfo, FileControl = machine()

test "each counter is read from its own line" (counters: Counters) {
  text = io_text(counters.write_calls, counters.to_storage, counters.canceled)
  expect parse_io(text) == Usage { written: counters, bytes_read: 7, call_count: 11 }
}

test "a counter that's missing or damaged isn't taken for zero" {
  text =
    io_text(1, 2, 3).replace("\nwrite_bytes: 2", each("", "\nwrite_bytes: -2", "\nwrite_bytes:"))
  expect parse_io(text) fails Malformed { file: "io" }
}

test "a thread may have any name" (name: Text) {
  expect parse_stat(stat_text(name)) == Stat {
    name,
    is_at_work: false,
    group: 40,
    status: Status { start_time: 35640, parent_pid: 1, own_faults: 2829, waited_faults: 6630 },
  }
}

expect parse_stat(stat_text("a) R (b\n")).name == "a) R (b\n"
expect parse_stat("41 (cut short) S 1") fails Malformed { file: "stat" }

test "a sample has the process's total and the threads that are still there" {
  found = sample(40) else panic("the process is there")
  expect found.after == Counters { write_calls: 900, to_storage: 8192, canceled: 4096 }
  expect found.call_count == 11
  expect found.threads.map(each => (each.thread, each.usage.written.write_calls))
    == [(Thread { id: 40, name: "main" }, 100), (Thread { id: 41, name: "compact" }, 500)]
}

test "a thread is at work if it's running, ready to run or waiting on the disk" {
  state = each("R", "D", "S", "T", "t", "Z", "X", "I")
  Fs.files["/proc/40/task/41/stat"] = stat_text("compact").replace(" S ", " {state} ").bytes
  found = sample(40) else panic("the process is there")
  expect found.threads.map(reading => reading.is_at_work) == [false, state is "R" | "D"]
}

test "a process that's gone or hidden has no sample" {
  expect sample(39) is none
  for _ in 0..4 { Fs.read.answer_next(:failed(:denied)) }  // under its own id and its threads'
  expect sample(40) is none
}

test "a process whose main thread has exited is read through another thread" {
  Fs.files["/proc/41/io"] = io_text(900, 8192, 4096).bytes
  Fs.read.answer_next(:failed(:denied))
  expect sample(40)?.before == Counters { write_calls: 900, to_storage: 8192, canceled: 4096 }
}

test "a process has exited once its main thread is a zombie and no other is left" {
  zombie = stat_text("engine").replace(" S ", " Z ")
  Fs.files["/proc/40/stat"] = zombie.bytes
  expect running_process(40) == ProcessId { pid: 40, start_time: 35640 }
  Fs.files["/proc/40/stat"] = zombie.replace("20 0 2 0", "20 0 1 0").bytes
  expect running_process(40) is none
}

test "a group is running until its last process has exited" {
  zombie = stat_text("engine").replace(" S ", " Z ").replace("20 0 2 0", "20 0 1 0")
  Fs.files["/proc/uptime"] = "1 1".bytes
  Fs.files["/proc/40/stat"] = zombie.bytes
  Fs.files["/proc/50/stat"] = stat_text("child").bytes
  expect is_group_running(40) and not is_group_running(1)
  Fs.files["/proc/50/stat"] = zombie.bytes
  expect not is_group_running(40)
}

test "another failure isn't mistaken for an exit" {
  Fs.read.answer_next(:failed(:too_many))
  expect sample(40) fails io.Error { reason: :too_many, .. }
}

test "a process is exiting from before its counters are hidden" {
  expect parse_stat(stat_text("engine").replace("4227072", "4227084")).status.is_exiting
  expect not parse_stat(stat_text("engine")).status.is_exiting
}

fn add_process(pid: Int, name: Str, children: Str = "") {
  for folder in ["/proc/{pid}", "/proc/{pid}/task/{pid}"] {
    Fs.files["{folder}/io"] = io_text(1, 0, 0).bytes
    Fs.files["{folder}/stat"] = stat_text(name).bytes
  }

  Fs.files["/proc/{pid}/task/{pid}/children"] = children.bytes
}

// What a survey finds of each process: its threads' names, or why it has none.
fn surveyed(pids: [Int]) -> List<Text> {
  survey(pids.map(pid => ProcessId { pid, start_time: 35640 })).map(outline)
}

fn outline(sighting: Sighting) -> Text {
  under = if sighting.found_under is some(parent) { " under {parent.pid}" } else { "" }
  "{sighting.id.pid}{under}: " + match sighting.presence {
    :gone => "gone"
    :leaving => "leaving"
    :there(_, none) => "hidden"
    :there(_, some(found)) => found.threads.map(reading => copy reading.thread.name).join(" ")
  }
}

test "a survey finds every thread's children and theirs, and only one thread is called main" {
  add_process(40, "engine", "50 ")
  Fs.files["/proc/40/task/41/children"] = "51 52 ".bytes
  add_process(50, "wal", "60 ")
  add_process(51, "engine")
  add_process(60, "gzip")
  add_process(70, "orphan")
  add_process(80, "stranger")
  expect surveyed([40, 70]) == [
    "40: main compact",
    "70: orphan",
    "50 under 40: wal",
    "51 under 40: engine",
    "60 under 50: gzip",
  ]
}

test "a process that's being waited for is neither there nor gone" {
  (from, to, expected) = each(
    (" S ", " Z ", "wal"),
    (" S ", " X ", "leaving"),
    ("20 0 2 0", "20 0 0 0", "leaving"),
    ("35640", "35641", "gone"),
  )

  add_process(40, "engine")
  add_process(50, "wal")
  Fs.files["/proc/50/stat"] = stat_text("wal").replace(from, to).bytes
  expect surveyed([40, 50])[1] == "50: {expected}"
}

test "a process that its parent still lists hasn't gone" {
  add_process(40, "engine", "50 ")
  expect surveyed([40, 50, 51])[1..] == ["50: leaving", "51: gone"]
}

test "a command line is its arguments joined by spaces, and an exiting process has none" {
  (contents, expected): (Str, Text?) = each(
    ("db|-c|a b|", "db -c a b"),
    ("db||x|", "db  x"),
    ("db: checkpointer  ||||", "db: checkpointer"),
    ("||", ""),
    ("", none),
  )

  Fs.files["/proc/40/cmdline"] = contents.bytes.map(byte => if byte == '|' { u8(0) } else { byte })
  expect command_line(40) == expected
}
