// Holds a million packets in a line, and withdraws all but the first and the last in under a
// second. A withdrawal that closed each gap as it went would take hours.

import shortq {
  Buffers, Fragment, Learning, Line, LineDriver, Notice, Options, Outcome, Totals, without_waiting,
}
import shortq/card { Card }
import shortq/simulated { Hardware, SimulatedCard }

const backlog = 1_000_000

fn main() {
  var card = SimulatedCard(Hardware { speed: none, is_capturing: true }), notices = List<Notice>()
  buffers = Buffers { address: 1 << 20, count: 2 }
  lines = [Line { capacity: 9216 }, Line { capacity: 2_000_000 }]
  options = Options { learning: Learning { min_bytes: 3000, max_bytes: 3000 } }
  start = card.now()
  var driver = with Card = edit card { LineDriver(start, buffers, lines, options) }

  // A packet is the byte at its tag's address, and only the two that should be sent aren't zero.
  card.memory[0] = 'a'
  card.memory[backlog - 1] = 'z'
  with Card = edit card {
    without_waiting(no_wait => driver.send(start, no_wait, post => {
      for tag in 0..backlog {
        _ = post(1, u64(tag), [Fragment { address: u64(tag), size: 1 }])
      }
    }))
  }

  began = Clock.monotonic()
  count = with Card = edit card { driver.withdraw(1, backlog - 2, edit notices) }
  took = Clock.monotonic() - began
  Console.print("withdrew {count.with_commas()} packets in {took}")
  if count != backlog - 2 or took >= 1s { panic("all but two should be withdrawn in a second") }

  card.change_link(1000)
  while card.wait(1ms) {
    now = card.now()
    with Card = edit card { driver.poll(now, edit notices) }
  }

  expected = List.filled_by(count, at => notice(at + 1, :failed(:withdrawn)))
    + [notice(0, :sent), notice(backlog - 1, :sent)]

  if notices != expected { panic("each packet should get one notice, in order") }
  if card.captured != [['a'], ['z']] { panic("the wire should carry the first and the last") }
  if driver.totals() != Totals { accepted: backlog, completed: 2, failed: count } {
    panic("bytes went missing")
  }
}

fn notice(tag: Int, outcome: Outcome) -> Notice { Notice { tag: u64(tag), size: 1, outcome } }
