// Times posts to lines. This is a program of its own, since a second caller of the queue keeps the
// compiler from inlining it, which would change what main.stet measures.

import shortq { Learning, LimitBytes, Line, LineDriver, Notice, Options, without_waiting }
import shortq/card { Card }
import ./rig { InstantCard, buffers, packet, packet_count, report }

// Posts batches of 32 to the last of several lines, behind a backlog that stays the same size.
fn time(pieces: Size, line_count: Size, backlog: Int) {
  fragments = packet(pieces)
  lines = List.filled(line_count, Line { capacity: 1 << 40, longest_wait: 1s })
  limit = LimitBytes(32 * pieces * 64)
  options = Options { learning: Learning { min_bytes: limit, max_bytes: limit } }
  start = Clock.monotonic()
  var notices = List<Notice>(), posted = 0
  with Card = InstantCard {} {
    var driver = LineDriver(start, buffers, lines, options)
    for finished in 0..packet_count by 32 {
      without_waiting(no_wait => driver.send(start, no_wait, post => {
        while posted < min(finished + 32 + backlog, packet_count) {
          if post(line_count - 1, u64(posted), fragments) is not :accepted {
            panic("a line has room")
          }

          posted += 1
        }
      }))

      notices.clear()
      driver.poll(start, edit notices)
    }

    if driver.totals().completed != packet_count * pieces * 64 { panic("bytes went missing") }
  }

  setup = "{line_count} lines, {backlog.with_commas()} held"
  report("{pieces.with_noun("piece", "pieces")}, {setup}", start)
}

fn main() {
  for backlog in [0, 1000, 1_000_000] { time(pieces: 1, line_count: 2, backlog) }
  time(pieces: 8, line_count: 2, backlog: 1000)
  time(pieces: 1, line_count: 8, backlog: 1000)
}
