// Labels one process's threads with what's known of its command line, for Roles to go by.
import ./samples { Process, ProcessId, Reading, Sample, Thread }

pub type Labels {
  id: ProcessId,
  is_descendant: Bool,
  pub patterns: List<Text> = [],            // those that its last command line matches
  name_with_line: Text? = none,             // its name at the last sample that had a command line
  pub readonly threads: List<Thread> = [],  // at its last sample, with their labels
}

pub fn Labels.new(id: ProcessId, is_descendant: Bool) -> Labels { Labels { id, is_descendant } }

// Returns the sample's readings, each with its process. `has_line` says whether the same census
// found its command line.
pub fn Labels.apply(edit self, sample: Sample, has_line: Bool) -> List<Reading> {
  name = sample.threads.first_where(each => each.thread.id == @id.pid)?.thread.name
  if has_line { @name_with_line = name }
  process = Process {
    id: @id,
    patterns: @patterns,
    is_line_unseen: @is_descendant and not @has_shown_its_line(name),
  }

  readings =
    sample.threads.map(each => Reading { ..each, thread: Thread { ..each.thread, process } })
  @threads = readings.map(each => copy each.thread)
  readings
}

// An exiting process has no command line to read. The last one stands, unless its main thread has
// another `name` by now, as it usually has after an exec.
fn Labels.has_shown_its_line(self, name: Text?) -> Bool {
  @name_with_line is not none and (name is none or name == @name_with_line)
}
