import tasks

// These are in milliseconds. The program can be held up for over a minute.
data Lap { rested: u8, held_up_resting: u16, worked: u8, held_up_working: u16 }

test "it counts all the time that the program works or rests, and next to none that it's held up" (
  laps: List<Lap>,
) {
  interval = 255ms
  Process.resource_usage.answer_next(:ok(0, 0, 0))
  var stopwatch = Stopwatch(interval), worked = 0
  for lap in laps {
    (started, earlier) = (Clock.monotonic(), stopwatch.now)
    _ = tasks.sleep(1ms * lap.rested + 1ms * lap.held_up_resting)
    Process.resource_usage.answer_next(:ok(400 * worked, 600 * worked, 0))
    stopwatch.begin_sample()
    began = stopwatch.now
    expect 1ms * lap.rested <= began - earlier <= interval + 10ms

    _ = tasks.sleep(1ms * lap.worked + 1ms * lap.held_up_working)
    worked += lap.worked
    Process.resource_usage.answer_next(:ok(400 * worked, 600 * worked, 0))
    took = stopwatch.end_sample()
    expect 1ms * lap.worked <= took <= 1ms * lap.worked + 10ms and stopwatch.now == began + took
    expect stopwatch.now - earlier <= Clock.monotonic() - started
  }
}
