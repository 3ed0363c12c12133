import ./helpers { settles, stored }

fn Timeline.run_batch(edit self, ended: Duration) {
  @begin("batch")
  @end(1, ended)
}

// Charges a write by a cleanup thread, and returns the positions of the batches that it overlaps.
fn Timeline.clean_up(edit self, now: Duration) -> (Int, Int) {
  :cleanup(spell) = @charge(stored(4096), true, now) else panic("it isn't cleanup")
  (@spells[spell].first, @spells[spell].last)
}

test "setup is outside the batches, whoever does it" {
  var timeline = Timeline.new()
  expect timeline.charge(stored(4096), each(false, true), 5s) == :outside
  expect not settles(edit timeline, 5.9s) and settles(edit timeline, 6s)
}

test "the same thread does foreground work in a batch, and cleanup after it" {
  var timeline = Timeline.new()
  timeline.begin("a")
  expect timeline.charge(stored(4096), false, 1s) == :during(0)
  timeline.end(1, 1s)
  expect timeline.charge(stored(4096), false, 2s) == :cleanup(0)
}

test "a batch has its cleanup to itself if the engine settled before it" {
  var timeline = Timeline.new()
  timeline.run_batch(1s)
  expect timeline.clean_up(1.5s) == (0, 0)
  expect not settles(edit timeline, 2s) and settles(edit timeline, 2.5s)
  timeline.run_batch(3s)
  expect timeline.clean_up(3s) == (1, 1)
}

test "cleanup is shared by the batches that began before it ended" {
  var timeline = Timeline.new()
  timeline.run_batch(1s)
  _ = timeline.clean_up(1s)
  timeline.begin("b")
  expect timeline.clean_up(1.1s) == (0, 1)
  timeline.end(1, 1.2s)
  timeline.run_batch(1.3s)
  expect timeline.spells == [Span { first: 0, last: 1 }]
}

test "late cleanup is shared by every batch so far" {
  var timeline = Timeline.new()
  for ended in [1s, 3s] {
    timeline.run_batch(ended)
    expect settles(edit timeline, ended + 1s)
  }

  expect timeline.clean_up(60s) == (0, 1)
}

test "a batch that's open never settles" {
  var timeline = Timeline.new()
  timeline.begin("slow")
  expect not settles(edit timeline, 1h)
}

test "chatter doesn't hold up settling, but a page of write calls does" {
  var timeline = Timeline.new()
  timeline.run_batch(1s)
  expect timeline.charge(Counters { write_calls: 4095 }, false, 2s) == :outside
  expect settles(edit timeline, 2s)
  expect timeline.charge(Counters { write_calls: 4096 }, false, 3s) is :cleanup(_)
  expect not settles(edit timeline, 3s)
}
