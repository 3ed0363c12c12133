import ./helpers { stored }

fn Timeline.run_batch(edit self, ended: Duration) {
  @begin("batch")
  @end(1, ended)
}

// Charges a write by a cleanup thread, and returns the positions of the batches that it overlaps.
fn Timeline.clean_up(edit self, now: Duration) -> (Int, Int) {
  :cleanup(spell) = @charge(stored(4096), true, now) else panic("it isn't cleanup")
  (@spells[spell].first, @spells[spell].last)
}

test "setup is outside the batches, whoever does it" {
  var timeline = Timeline.new()
  expect timeline.charge(stored(4096), each(false, true), 5s) == :outside
  expect not timeline.try_to_settle(5.9s, 1s) and timeline.try_to_settle(6s, 1s)
}

test "the same thread does foreground work in a batch, and cleanup after it" {
  var timeline = Timeline.new()
  timeline.begin("a")
  expect timeline.charge(stored(4096), false, 1s) == :during(0)
  timeline.end(1, 1s)
  expect timeline.charge(stored(4096), false, 2s) == :cleanup(0)
}

test "a batch has its cleanup to itself if the engine settled before it" {
  var timeline = Timeline.new()
  timeline.run_batch(1s)
  expect timeline.clean_up(1.5s) == (0, 0)
  expect not timeline.try_to_settle(2s, 1s) and timeline.try_to_settle(2.5s, 1s)
  timeline.run_batch(3s)
  expect timeline.clean_up(3s) == (1, 1)
}

test "cleanup is shared by the batches that began before it ended" {
  var timeline = Timeline.new()
  timeline.run_batch(1s)
  _ = timeline.clean_up(1s)
  timeline.begin("b")
  expect timeline.clean_up(1.1s) == (0, 1)
  timeline.end(1, 1.2s)
  timeline.run_batch(1.3s)
  expect timeline.spells == [Span { first: 0, last: 1 }]
}

test "late cleanup is shared by every batch so far" {
  var timeline = Timeline.new()
  for ended in [1s, 3s] {
    timeline.run_batch(ended)
    expect timeline.try_to_settle(ended + 1s, 1s)
  }

  expect timeline.clean_up(60s) == (0, 1)
}

test "a batch that's open never settles" {
  var timeline = Timeline.new()
  timeline.begin("slow")
  expect not timeline.try_to_settle(1h, 1s)
}

test "chatter doesn't hold up settling, but a page of write calls does" {
  var timeline = Timeline.new()
  timeline.run_batch(1s)
  expect timeline.charge(Counters { write_calls: 4095 }, false, 2s) == :outside
  expect timeline.try_to_settle(2s, 1s)
  expect timeline.charge(Counters { write_calls: 4096 }, false, 3s) is :cleanup(_)
  expect not timeline.try_to_settle(3s, 1s)
}
