// An engine whose threads write and exit as a test says, with a recording of its run.
import ./announcements { Announcement }
import ./counters { Count, Counters }
import ./helpers { one_process, reading, recording_in_batch, still, stored }
import ./outcome { Outcome, conclude }
import ./recording { Recording }
import ./roles { Roles }
import ./samples { Reading }

// There's always one thread of each name. When it exits, a new one takes over its id.
pub table Name | is_cleanup: Bool {
  main         | false
  worker       | false
  compact      | true
  compact_2    | true
}

pub data PretendEngine {
  recording: Recording,
  threads: List<Reading>,
  total: Counters = Counters {},
  now: Duration = 1s,
}

// Its first batch has just begun.
pub fn PretendEngine.new(roles: Roles = Roles { cleanup: ["compact*"] }) -> PretendEngine {
  var engine = PretendEngine {
    recording: recording_in_batch(roles),
    threads: Name.all.map(name => reading(Int(name), name.name, stored(0))),
  }

  engine.sample()
  engine
}

pub fn PretendEngine.write(edit self, name: Name, written: Counters) {
  edit usage = @threads[Int(name)].usage
  usage.written = usage.written.plus(written)
  @total = @total.plus(written)
}

pub fn PretendEngine.write_unseen(edit self, bytes: Count) { @total = @total.plus(stored(bytes)) }

pub fn PretendEngine.write_and_exit(edit self, name: Name, bytes: Count) {
  @write_unseen(bytes)
  start_time = @threads[Int(name)].start_time + 1
  @threads[Int(name)] = reading(Int(name), name.name, stored(0), start_time)
}

pub fn PretendEngine.sample(edit self) {
  @recording.observe(still(@total, @threads), @now, took: 0s)
}

// Time only passes while a reply is held.
pub fn PretendEngine.announce(edit self, announcement: Announcement) {
  @sample()
  @recording.announce(announcement, @now)
  while @recording.session.is_waiting() {
    @now += 1s
    @sample()
  }
}

pub fn PretendEngine.outcome(self, file_system_counts: Bool = true) -> Outcome {
  conclude(@recording, one_process, @now, file_system_counts, [])
}
