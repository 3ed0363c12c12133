// All that's kept of a run as it goes on: the session, and beside it what only the cautions need.
import ./allowance { Allowance }
import ./announcements { Announcement }
import ./overdue { Overdue }
import ./samples { Sample }
import ./session { Session }
import ./stopwatch { Elapsed }

pub type Recording {
  pub readonly session: Session,
  pub readonly overdue: Overdue = Overdue.new(),
  pub readonly allowance: Allowance = Allowance.new(),
}

pub fn Recording.new(take session: Session) -> Recording { Recording { session } }

pub fn Recording.announce(edit self, announcement: Announcement, now: Duration) {
  was_in_batch = @is_in_batch()
  @session.announce(announcement, now)
  if @is_in_batch() != was_in_batch { @note_boundary() }
}

// The first batch begins at a sample, since it waits for the setup to settle.
pub fn Recording.observe(edit self, sample: Sample, now: Duration, took: Elapsed) {
  was_in_batch = @is_in_batch()
  @session.observe(sample, now, took)
  @overdue.note_sample(@session.ledger.meter)
  @allowance.note_sample(sample)
  if @is_in_batch() != was_in_batch { @note_boundary() }
}

pub fn Recording.is_in_batch(self) -> Bool { @session.ledger.timeline.is_open }

fn Recording.note_boundary(edit self) {
  @overdue.note_boundary(@session.ledger.meter)
  @allowance.note_boundary()
}
