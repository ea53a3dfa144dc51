// Holds a million packets in a line, and then one whose batch had an older time. Polls that looked
// through the line for it would take seconds.

import shortq { Buffers, Fragment, Line, LineDriver, Notice, without_waiting }
import shortq/card { Card }
import shortq/simulated { Hardware, SimulatedCard }

const backlog = 1_000_000
const packet = [Fragment { address: 0, size: 1 }]

fn main() {
  var card = SimulatedCard(Hardware { speed: none }), notices = List<Notice>()
  buffers = Buffers { address: 65_536, count: 16 }
  lines = [Line { capacity: 9216 }, Line { capacity: 3_000_000, longest_wait: 1s }]
  start = card.now()
  with Card = edit card {
    var driver = LineDriver(start, buffers, lines)
    without_waiting(no_wait => {
      driver.send(start + 10s, no_wait, post => {
        for tag in 0..backlog { _ = post(1, u64(tag), packet) }
      })

      driver.send(start + 8s, no_wait, post => _ = post(1, backlog, packet))
    })

    began = Clock.monotonic()
    for _ in 0..100 {
      driver.poll(start + 10s, edit notices, has_interrupted: false)
    }

    took = Clock.monotonic() - began
    Console.print("100 polls took {took}")
    if took >= 100ms { panic("a hundred polls should take less than 0.1 s") }

    driver.poll(start + 11s - 1us, edit notices, has_interrupted: false)
    if not notices.is_empty() { panic("nothing should expire before the oldest packet does") }
    driver.poll(start + 11s, edit notices, has_interrupted: false)
  }

  expected = List.filled_by(backlog + 1, tag => Notice {
    tag: u64(tag),
    size: 1,
    outcome: :failed(:expired),
  })

  if notices != expected { panic("every packet should expire, in order") }
}
