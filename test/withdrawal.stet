// Holds a million packets in a line, and withdraws all but the first and the last in under a
// second. A withdrawal that closed each gap as it went would take hours.

import shortq { Learning, Line, Options, Totals }
import shortq/card { Card }
import ./rig { Backlog, million, notice }

fn main() {
  lines = [Line { capacity: 9216 }, Line { capacity: 2_000_000 }]
  var backlog = Backlog(lines, Options { learning: Learning { min_bytes: 3000, max_bytes: 3000 } })

  // Only the two packets that should be sent aren't zero.
  backlog.card.memory[0] = 'a'
  backlog.card.memory[million - 1] = 'z'
  backlog.post(backlog.card.now(), line: 1, first: 0, count: million)

  began = Clock.monotonic()
  count = with Card = edit backlog.card {
    backlog.driver.withdraw(1, million - 2, edit backlog.notices)
  }

  took = Clock.monotonic() - began
  Console.print("withdrew {count.with_commas()} packets in {took}")
  if count != million - 2 or took >= 1s { panic("all but two should be withdrawn in a second") }

  backlog.plug_in(1000)
  expected = List.filled_by(count, at => notice(at + 1, :failed(:withdrawn)))
    + [notice(0, :sent), notice(million - 1, :sent)]

  if backlog.notices != expected { panic("each packet should get one notice, in order") }
  if backlog.card.captured != [['a'], ['z']] {
    panic("the wire should carry the first and the last")
  }

  if backlog.driver.totals() != Totals { accepted: million, completed: 2, failed: count } {
    panic("bytes went missing")
  }
}
