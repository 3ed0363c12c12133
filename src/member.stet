// What's known of one of an engine's processes. legacy.stet explains the terms for waits.
import ./census { Presence, Status }
import ./counters { Count, Counters }
import ./labels { Labels }
import ./legacy { Legacy }
import ./meter { Meter }
import ./samples { ProcessId, Sample, total_only }
import ./writes { Writes }

// How the last census found it.
pub type State = sampled(gain: Legacy) | hidden | left(Departure)

pub data Departure {
  is_gone: Bool,    // and not just leaving
  is_recent: Bool,  // the census before found it there
  offered: Legacy,
}

// What its status showed when it was last there.
pub data LastSeen {
  parent: ProcessId?,  // none if that's outside the engine
  is_exiting: Bool = false,
  has_exited: Bool = false,
}

// Its figures when it was last sampled.
data Totals { meter: Meter, call_count: Count = 0, own_faults: Count = 0, waited_faults: Count = 0 }

pub type Member {
  pub readonly ancestors: List<ProcessId>,  // when it was found. No others can ever wait for it.
  pub readonly state: State = :hidden,
  pub readonly last_seen: LastSeen,
  pub labels: Labels,
  totals: Totals,
  times_hidden: Count = 0,              // since it was last sampled, apart from as it exits
  pub readonly has_unknown_past: Bool,  // it's from before the run, and has never been sampled
  pub exited_before_run: Bool = false,
}

pub fn Member.new(id: ProcessId, ancestors: [ProcessId], is_before_run: Bool) -> Member {
  meter = Meter.new(total_only(Counters {})) catch _ { panic("zero hasn't gone backward") }
  Member {
    ancestors,
    last_seen: LastSeen { parent: ancestors.last() },
    labels: Labels.new(id, is_descendant: not ancestors.is_empty()),
    totals: Totals { meter },
    has_unknown_past: is_before_run,
  }
}

// Returns what its threads wrote that the engine's total has yet to count. `by_pid` has the members
// that may be its parent.
pub fn Member.update(edit self, presence: Presence, by_pid: Map<Int, ProcessId>) -> Counters {
  :there(status, found) = presence else {
    @note_departure(is_gone: presence is :gone)
    return Counters {}
  }

  @last_seen = LastSeen {
    parent: by_pid.get(status.parent_pid),
    is_exiting: status.is_exiting,
    has_exited: status.has_exited,
  }

  if found is some(sample) { return @note_sample(sample, status) }
  @state = :hidden
  if not status.is_exiting { @times_hidden += 1 }
  Counters {}
}

fn Member.note_departure(edit self, is_gone: Bool) {
  @state = :left(match @state {
    :left(earlier) => Departure { is_gone, is_recent: false, offered: earlier.offered }
    :sampled(_) | :hidden => Departure { is_gone, is_recent: true, offered: Legacy {} }
  })
}

fn Member.note_sample(edit self, sample: Sample, status: Status) -> Counters {
  // All of its last total was counted if a census has since failed to sample it.
  counted_early = if @state is :sampled(_) { Counters {} } else { @totals.meter.uncounted() }
  var by_threads = Counters {}, rest = Counters {}
  for change in @totals.meter.advance(sample) {
    if change.thread is none or @has_unknown_past {
      rest = rest.plus(change.written)
    } else {
      by_threads = by_threads.plus(change.written)
    }
  }

  faults = Count.of(status.waited_faults - @totals.waited_faults) else fail meter.WentBackward {}
  @state = :sampled(Legacy { written: rest.plus(@totals.meter.uncounted()), faults })
  @has_unknown_past = false
  @times_hidden = 0
  @totals.call_count = sample.call_count
  @totals.own_faults = status.own_faults
  @totals.waited_faults = status.waited_faults
  by_threads.beyond(counted_early)
}

pub fn Member.total(self) -> Writes {
  Writes { bytes: @totals.meter.latest, call_count: @totals.call_count }
}

// Its total, less the bytes that its threads may yet account for.
pub fn Member.counted(self) -> Writes {
  if @state is :sampled(_) { Writes { ..@total(), bytes: @totals.meter.counted } } else { @total() }
}

pub fn Member.legacy(self) -> Legacy {
  written = @totals.meter.latest
  faults = @totals.own_faults + @totals.waited_faults

  // One that was seen before it ran has had a fault since. If not, no bytes depend on that.
  Legacy { written, faults: if written.is_zero() { max(faults, 1) } else { faults } }
}

pub fn Member.gain(self) -> Legacy {
  if @state is :sampled(gain) { gain } else { Legacy {} }
}

// Offers one that has left what its heirs gained at this census. Returns whether its legacy may be
// arriving with that.
pub fn Member.offer(edit self, gain: Legacy) -> Bool {
  if edit @state is :left(departure) { departure.offered = departure.offered.plus(gain) }
  gain != Legacy {} and @may_be_in_an_heir()
}

pub fn Member.may_be_in_an_heir(self) -> Bool {
  @state is :left(departure) and departure.offered.covers(@legacy())
}

pub fn Member.has_left(self) -> Bool { @state is :left(_) }
pub fn Member.has_just_left(self) -> Bool { @state is :left(departure) and departure.is_recent }
pub fn Member.is_gone(self) -> Bool { @state is :left(departure) and departure.is_gone }
pub fn Member.has_exited(self) -> Bool { @last_seen.has_exited or @has_left() }

// Whether it has been hidden since it was last sampled, other than as it exits.
pub fn Member.was_hidden(self) -> Bool { @times_hidden > 0 }

// Counters can also be hidden for just a moment, as when one of several threads calls exec.
pub fn Member.stays_hidden(self) -> Bool { @times_hidden > 1 }
