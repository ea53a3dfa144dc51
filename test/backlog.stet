// Holds a million packets in a line, and posts and polls once for each of them. A post or a poll
// that looked at every held packet would make this take hours.

import shortq { Buffers, Fragment, Line, LineDriver, Notice, Totals, without_waiting }
import shortq/card { Card }
import shortq/simulated { Hardware, SimulatedCard }

const backlog = 1_000_000
const packet = [Fragment { address: 0, size: 1 }]

fn main() {
  var card = SimulatedCard(Hardware { speed: none }), notices = List<Notice>()
  buffers = Buffers { address: 65_536, count: 2 }
  lines = List.filled(8, Line { capacity: Int.max_value(), longest_wait: backlog * 1us })
  start = card.now()
  var driver = with Card = edit card { LineDriver(start, buffers, lines) }

  // With the link down, the line fills, and then a packet expires for each that's posted.
  for tag in 0..2 * backlog {
    _ = card.wait(1us)
    now = card.now()
    with Card = edit card {
      without_waiting(no_wait => driver.send(now, no_wait, post => _ = post(7, u64(tag), packet)))
      driver.poll(now, edit notices)
    }
  }

  if driver.line_totals(7).held != backlog { panic("the line should hold a million packets") }

  card.change_link(100_000)
  while driver.totals().waiting > 0 {
    now = card.now()
    with Card = edit card { driver.poll(now, edit notices) }
    _ = card.wait(1ms)
  }

  totals = driver.totals()
  if totals.completed != card.sent_bytes or totals.completed == 0 { panic("bytes went missing") }
  if notices.map(notice => Int(notice.tag)).sorted() != List.filled_by(2 * backlog, tag => tag) {
    panic("each packet should get one notice")
  }
}
