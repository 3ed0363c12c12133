// The running workload, with the socket that it announces on and the pipe that it prints to.
import error
import exec
import net
import sockets
import tasks
import unix
import ./announcements { Announcement, Violation }
import ./procfs
import ./suspensions { Suspensions }
import ./writes { Writes }

pub type Workload {
  pub readonly pid: Int,
  child: exec.Child,
  socket: net.Conn,
  output: net.ConnId,
  suspensions: Suspensions,
  received: List<u8> = [],
  is_socket_open: Bool = true,
  is_output_open: Bool = true,
  ending: exec.StopResult? = none,  // none until it's reaped
}

const chunk_bytes = 1 << 16
const largest_buffer_bytes = 1 << 20
const stop_grace = 5s
const stop_poll_time = 10ms

pub fn Workload.start(command: Command) -> Workload {
  :ok(socket, theirs) = Sockets.pair() else fail error.other("can't make a socket for the workload")
  options = exec.Start {
    // In a group of its own, it would be suspended for reading a terminal.
    input: if Terminal.is_terminal(:input) { :discard } else { :inherit },
    // If it printed straight to a file, that would count as the engine's writing to storage.
    output: :pipe,
    error: :same_as_output,
    extra_fds: [theirs.id()],
    group: :new_group,
  }

  child = match exec.start(command, options) {
    :started(started) => started
    :not_runnable => fail error.other("can't start the workload: it isn't a program")
    :failed(cause) => fail error.other("can't start the workload: {cause}")
  }

  output = Exec.stream(child, :output) else panic("the output is a pipe")
  pid = Exec.pid(child)
  Workload { pid, child, socket, output, suspensions: Suspensions.new(pid) }
}

// Waits until the workload sends or prints something, or exits, or the task is canceled. It may
// return sooner.
pub fn Workload.wait(edit self, at_most: Duration) {
  var streams = List<exec.Awaited>()
  if @is_socket_open { streams.push(:readable(@socket.id())) }
  if @is_output_open { streams.push(:readable(@output)) }

  // The child isn't among those targets, since one that's suspended would always count as ready.
  child = @child.id()
  tasks.limit_waits(min(at_most, @suspensions.watch()), () => {
    tasks.cancel_when(() => wait_for_input(streams), () => { _ = Exec.wait_without_reaping(child) })
  })
}

fn wait_for_input(streams: [exec.Awaited]) {
  if streams.is_empty() {
    _ = tasks.sleep(forever)
  } else if Exec.wait_for_any(streams) is :unknown {
    _ = tasks.sleep(1ms)
  }
}

pub fn Workload.has_exited(self) -> Bool { Exec.has_ended(@child) }

pub fn Workload.exits_within(edit self, time: Duration) -> Bool {
  _ = @suspensions.watch()
  tasks.limit_waits(time, () => Exec.wait_without_reaping(@child)) is :exited
}

// Copies what the workload has printed to standard error, which leaves standard output to the
// report.
pub fn Workload.relay_output(edit self) {
  var printed = List<u8>()
  if @is_output_open { @is_output_open = read_available(@output, edit printed) }

  // There's nowhere to say that this failed, and it doesn't affect the figures.
  if not printed.is_empty() { _ = Stderr.write(printed) }
}

// Returns none if no whole line has arrived.
pub fn Workload.next_announcement(edit self) -> Announcement? {
  if @is_socket_open {
    @is_socket_open = read_available(@socket.id(), edit @received)
  }

  end = @received.find('\n') else {
    if not @is_socket_open and not @received.is_empty() { fail Violation.unfinished_line }
    return none
  }

  // A workload that runs ahead of the replies has its writes charged to the wrong batches.
  if end + 1 < @received.size or Net.unacked_bytes(@socket) > 0 { fail Violation.did_not_wait }
  announcements.parse(replace(edit @received, [])[..end])
}

// Reads all that has arrived, and returns false if the stream has ended. It stops after a buffer's
// worth, so that a workload that never pauses can't hold up the sampling.
fn read_available(stream: net.ConnId, edit into: List<u8>) -> Bool {
  limit = into.size + largest_buffer_bytes
  while into.size <= limit {
    match Net.read_some(stream, edit into, chunk_bytes) {
      :ok(0) => break
      :ok(_) => {}
      :closed | :broken => return false
    }
  }

  true
}

// This only fails if the workload has closed its end, and so isn't waiting.
pub fn Workload.reply(self) { _ = Net.write_some(@socket, announcements.reply) }

// Collects a workload that has exited, even if the task is canceled. Returns its process's final
// total.
pub fn Workload.reap(edit self) -> Writes {
  (ending, total) = tasks.uncanceled(forever, () => {
    before = procfs.own_remainder()
    (exec.wait_for_end(@child), procfs.own_remainder().minus(before))
  })

  @ending = ending
  total
}

pub fn Workload.is_reaped(self) -> Bool { @ending is not none }

// Returns none unless it has been reaped, and hadn't succeeded.
pub fn Workload.failure(self) -> Text? {
  match try @ending {
    :exited(0) => none
    :exited(code) => "the workload exited with code {code}"
    :killed(signal) => "the workload was killed by signal {signal}"
    :gone | :timed_out => panic("the workload has exited, and hasn't been waited for")
  }
}

// Asks the workload's process group to exit, and kills what's left of it after `stop_grace`.
// `exec.stop` alone would kill the group as soon as its leader exits, as a shell does at once.
pub fn Workload.stop(edit self) {
  // This fails if the workload has been reaped, when its group's id may be another's.
  if Exec.signal(@child, :term, group: true) is :done {
    _ = Exec.signal(@child, :cont, group: true)
    tasks.uncanceled(stop_grace, () => @wait_for_group())
  }

  _ = exec.stop(@child, :kill, 0s)
  @relay_output()
}

// Returns once the whole group has exited, or the task's time has run out.
fn Workload.wait_for_group(edit self) {
  while @is_group_running() and tasks.sleep(stop_poll_time) is :woke { @relay_output() }
}

// If /proc can't say, the group gets its whole time.
fn Workload.is_group_running(self) -> Bool {
  not @has_exited() or (procfs.is_group_running(@pid) catch _ { true })
}
