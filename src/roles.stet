// Tells from a thread's name what role it has, and whether it does cleanup.
import glob

pub data Roles {
  named: List<(Text, Text)> = [],  // a role's name, and a pattern for its threads
  cleanup: List<Text> = [],        // patterns for the threads that only do cleanup
}

const separators = ascii_set("-_:#./ ")
const digits = ascii_set("0123456789")

// Without a pattern of its own, a pool such as "flush-1" and "flush-2" has the role "flush".
pub fn Roles.role_of(self, thread_name: Str) -> Text {
  for (role, pattern) in @named {
    if glob.matches_wildcard(pattern, thread_name) { return role }
  }

  var end = thread_name.size
  while end > 0 and digits.has(thread_name[end - 1]) { end -= 1 }
  while end > 0 and separators.has(thread_name[end - 1]) { end -= 1 }
  if end == 0 { thread_name } else { thread_name[..end] }
}

pub fn Roles.is_cleanup(self, thread_name: Str) -> Bool {
  @cleanup.any(pattern => glob.matches_wildcard(pattern, thread_name))
}

// The patterns that match none of these names, which are likely to be mistyped.
pub fn Roles.unmatched(self, thread_names: Set<Text>) -> List<Text> {
  patterns = @cleanup + @named.map(((_, pattern)) => copy pattern)
  patterns.filter(pattern => not thread_names.any(name => glob.matches_wildcard(pattern, name)))
}

test "a pool's threads share a role" {
  names = ["rocksdb:low0", "flush-12", "io worker #3", "main", "42", "é9", ""]
  expect names.map(name => Roles {}.role_of(name))
    == ["rocksdb:low", "flush", "io worker", "main", "42", "é", ""]
}

test "the first pattern that matches names the role" {
  roles = Roles { named: [("flush", "*:high?"), ("pool", "rocksdb:*")] }
  expect roles.role_of("rocksdb:high0") == "flush" and roles.role_of("rocksdb:low0") == "pool"
}

test "a pattern has to match the whole name" {
  roles = Roles { cleanup: ["compact*", "gc"], named: [("log", "wal")] }
  expect roles.is_cleanup("compactor") and not roles.is_cleanup("gcc")
  expect roles.unmatched(Set.of(["compactor", "gcc"])) == ["gc", "wal"]
}
