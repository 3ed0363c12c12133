// The rows for threads, as the tables and the JSON give them.
import json { Json }
import ./counters { Counters }
import ./report { ThreadLine }
import ./samples { ProcessId }

// The last command line of each process that a sample saw with one.
pub type CommandLines = Map<ProcessId, Text>

// It has a process id and a command line if the engine may have several processes.
pub data ThreadRow {
  thread: Named,
  role: Text,
  written: Counters,
  process_id: Int? = none,
  command_line: Text? = none,
}

pub ThreadRow is Json

pub data Named { id: Int, name: Text }

// A thread's lines are joined if they only differ in the patterns that its command line matched.
pub fn join(lines: [ThreadLine], command_lines: CommandLines?) -> List<ThreadRow> {
  var rows = Map<(Named, Text, ProcessId?), ThreadRow>()
  for line in lines {
    thread = Named { id: line.thread.id, name: line.thread.name }
    process = line.thread.process?.id
    edit row = rows.get_or_insert_by((thread, line.role, process), () => ThreadRow {
      thread,
      role: line.role,
      written: Counters {},
      process_id: process?.pid,
      command_line: if process is some(id) { command_lines?.get(id) else "" } else { none },
    })

    row.written = row.written.plus(line.written)
  }

  rows.values()
}
