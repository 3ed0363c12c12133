import ./helpers { reading, still, stored }
import ./ledger { Ledger }
import ./roles { Roles }
import ./session { Patience }

// One batch, in which and after which both threads write.
fn session_with(cleanup: [Text]) -> Session {
  ledger = Ledger.new(Roles { cleanup }, still(stored(0)))
  var session = Session.new(ledger, Patience { quiet: 1s, limit: 1m })
  session.announce(:begin("a"), 0s)
  session.both_wrote(0, 1s)
  session.both_wrote(10, 2s)
  session.announce(:end(1), 2s)
  session.both_wrote(20, 3s)
  session
}

fn Session.both_wrote(edit self, bytes: u8, now: Duration) {
  threads = [reading(1, "main", stored(bytes)), reading(2, "gc-1", stored(bytes))]
  @observe(still(stored(2 * bytes), threads), now)
}

test "there's nothing to point out once a well-described run has settled" {
  var session = session_with(["gc*"])
  expect find(session, false)
    == ["the run ended before cleanup was seen to settle. Announce `settle` before exiting"]
  session.both_wrote(20, 4s)
  expect find(session, false) == []
}

test "a mistyped pattern is pointed out, and so is the thread that it missed" {
  var session = session_with(["gc"])
  session.both_wrote(20, 4s)
  expect find(session, false) == [
    "no thread's name matched `gc`. Linux cuts a name to 15 bytes",
    "`gc` wrote both in and between batches. If it only does cleanup, pass --cleanup",
  ]
}
