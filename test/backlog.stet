// Holds a million packets in a line, and posts and polls once for each of them. A post or a poll
// that looked at every held packet would make this take hours.

import shortq { Line }
import ./rig { Backlog, million }

fn main() {
  var backlog =
    Backlog(List.filled(8, Line { capacity: Int.max_value(), longest_wait: million * 1us }))

  // With the link down, the line fills, and then a packet expires for each that's posted.
  for tag in 0..2 * million {
    _ = backlog.card.wait(1us)
    now = backlog.card.now()
    backlog.post(now, line: 7, first: tag, count: 1)
    backlog.poll(now)
  }

  if backlog.driver.line_totals(7).held != million {
    panic("the line should hold a million packets")
  }

  backlog.plug_in(100_000)
  totals = backlog.driver.totals()
  if totals.waiting > 0 or totals.completed != backlog.card.sent_bytes or totals.completed == 0 {
    panic("bytes went missing")
  }

  told = backlog.notices.map(notice => Int(notice.tag)).sorted()
  if told != List.filled_by(2 * million, tag => tag) { panic("each packet should get one notice") }
}
