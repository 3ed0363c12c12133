// Tells from a thread's name or its command line what role it has, and whether it does cleanup.
import glob
import ./samples { Process, ProcessId, Thread }

pub data Roles {
  named: List<(Text, Text)> = [],      // a role's name, and a pattern for its threads
  cleanup: List<Text> = [],            // patterns for the threads that only do cleanup
  has_command_patterns: Bool = false,  // whether one that begins `cmd:` is for command lines
}

const separators = ascii_set("-_:#./ ")
const digits = ascii_set("0123456789")

// Without a pattern of its own, a pool such as "flush-1" and "flush-2" has the role "flush".
pub fn Roles.role_of(self, thread: Thread) -> Text {
  for (role, pattern) in @named {
    if @matches(pattern, thread) { return role }
  }

  thread_name = thread.name[..]
  var end = thread_name.size
  while end > 0 and digits.has(thread_name[end - 1]) { end -= 1 }
  while end > 0 and separators.has(thread_name[end - 1]) { end -= 1 }
  if end == 0 { thread_name } else { thread_name[..end] }
}

pub fn Roles.is_cleanup(self, thread: Thread) -> Bool {
  @cleanup.any(pattern => @matches(pattern, thread))
}

// Whether its command line might have marked it as cleanup, had a sample seen that.
pub fn Roles.may_be_cleanup(self, thread: Thread) -> Bool {
  thread.process is some(process)
    and process.is_line_unseen
    and @cleanup.any(pattern => @for_command(pattern) is not none)
}

fn Roles.matches(self, pattern: Str, thread: Thread) -> Bool {
  if @for_command(pattern) is none { return glob.matches_wildcard(pattern, thread.name) }
  thread.process is some(process) and process.patterns.any(each => each == pattern)
}

// What follows `cmd:`, if the pattern is for command lines.
fn Roles.for_command(self, pattern: Str) -> Str? {
  if @has_command_patterns { pattern.strip_prefix("cmd:") } else { none }
}

// Each is here once, however often it was given.
fn Roles.patterns(self) -> List<Text> {
  Set.of(@cleanup + @named.map(((_, pattern)) => copy pattern)).keys()
}

pub fn Roles.matching(self, command_line: Str) -> List<Text> {
  @patterns().filter(
    pattern => @for_command(pattern) is some(rest) and glob.matches_wildcard(rest, command_line)
  )
}

// The patterns for command lines that aren't among these.
pub fn Roles.unmatched_commands(self, matched: Set<Text>) -> List<Text> {
  @patterns().filter(pattern => @for_command(pattern) is not none and not matched.has(pattern))
}

// The patterns for names that match none of these, which are likely to be mistyped.
pub fn Roles.unmatched(self, thread_names: Set<Text>) -> List<Text> {
  @patterns().filter(
    pattern => @for_command(pattern) is none
      and not thread_names.any(name => glob.matches_wildcard(pattern, name))
  )
}

test "a pool's threads share a role" {
  names = ["rocksdb:low0", "flush-12", "io worker #3", "main", "42", "é9", ""]
  expect names.map(name => Roles {}.role_of(Thread { id: 1, name }))
    == ["rocksdb:low", "flush", "io worker", "main", "42", "é", ""]
}

test "the first pattern that matches names the role" {
  roles = Roles { named: [("flush", "*:high?"), ("pool", "rocksdb:*")] }
  expect roles.role_of(Thread { id: 1, name: "rocksdb:high0" }) == "flush"
  expect roles.role_of(Thread { id: 1, name: "rocksdb:low0" }) == "pool"
}

test "a pattern has to match the whole name" {
  roles = Roles { cleanup: ["compact*", "gc"], named: [("log", "wal")] }
  expect roles.is_cleanup(Thread { id: 1, name: "compactor" })
  expect not roles.is_cleanup(Thread { id: 1, name: "gcc" })
  expect roles.unmatched(Set.of(["compactor", "gcc"])) == ["gc", "wal"]
}

test "a pattern for command lines matches a whole one, and takes its turn among the others" {
  (name, command_line, role, is_cleanup) = each(
    ("db", "db: checkpointer", "checkpoint", true),
    ("wal", "db: checkpointer", "log", true),
    ("db", "db: checkpointer 2", "other", false),
    ("cmd:db", "sh", "other", false),
  )

  roles = Roles {
    named: [("log", "wal"), ("checkpoint", "cmd:db: check*r"), ("other", "*")],
    cleanup: ["cmd:db: checkpointer", "cmd:db"],
    has_command_patterns: true,
  }

  process = Process {
    id: ProcessId { pid: 1, start_time: 0 },
    patterns: roles.matching(command_line),
  }

  thread = Thread { id: 1, name, process }
  expect roles.role_of(thread) == role and roles.is_cleanup(thread) == is_cleanup
}

test "otherwise a pattern that begins cmd: is for names" {
  roles = Roles { cleanup: ["cmd:*"] }
  expect roles.is_cleanup(Thread { id: 1, name: "cmd:gc" }) and roles.matching("gc").is_empty()
  expect roles.unmatched(Set()) == ["cmd:*"] and roles.unmatched_commands(Set()).is_empty()
}
