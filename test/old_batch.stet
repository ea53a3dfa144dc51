// Holds a million packets in a line, with their batches' times out of order. Polls that looked
// through the line would take seconds.

import random
import shortq { Buffers, Fragment, Line, LineDriver, Notice, without_waiting }
import shortq/card { Card }
import shortq/simulated { Hardware, SimulatedCard }

const backlog = 1_000_000
const packet = [Fragment { address: 0, size: 1 }]
const buffers = Buffers { address: 65_536, count: 16 }
const lines = [Line { capacity: 9216 }, Line { capacity: 3_000_000, longest_wait: 1s }]

fn main() {
  hold_one_old_batch()
  for seed, spread in [1ms, 500ms, 2s, 1h] { hold_drawn_batches(u32(seed), spread) }
}

fn hold_one_old_batch() {
  var card = SimulatedCard(Hardware { speed: none }), notices = List<Notice>()
  start = card.now()
  with Card = edit card {
    var driver = LineDriver(start, buffers, lines)
    without_waiting(no_wait => {
      driver.send(start + 10s, no_wait, post => {
        for tag in 0..backlog { _ = post(1, u64(tag), packet) }
      })

      driver.send(start + 8s, no_wait, post => _ = post(1, backlog, packet))
    })

    time_polls(edit driver, start + 10s, edit notices)
    driver.poll(start + 11s - 1us, edit notices, has_interrupted: false)
    if not notices.is_empty() { panic("nothing should expire before the oldest packet does") }
    driver.poll(start + 11s, edit notices, has_interrupted: false)
  }

  expected = List.filled_by(backlog + 1, tag => Notice {
    tag: u64(tag),
    size: 1,
    outcome: :failed(:expired),
  })

  if notices != expected { panic("every packet should expire, in order") }
}

// Each batch's time is drawn from within `spread`, and the polls come as those times fall due.
fn hold_drawn_batches(seed: u32, spread: Duration) {
  var card = SimulatedCard(Hardware { speed: none }), notices = List<Notice>()
  var rng = random.new(seed)
  start = card.now()
  with Card = edit card {
    var driver = LineDriver(start, buffers, lines)
    for _ in 0..1000 {
      time = start + rng.below(spread.micros()) * 1us
      without_waiting(no_wait => driver.send(time, no_wait, post => {
        for _ in 0..backlog / 1000 { _ = post(1, 0, packet) }
      }))
    }

    for quarter in 0..=4 {
      // The first poll may have many packets to expire, and the others have none.
      now = start + 1s + spread * quarter / 4
      driver.poll(now, edit notices, has_interrupted: false)
      time_polls(edit driver, now, edit notices)
    }
  }

  if notices.size != backlog { panic("every packet should expire in the end") }
}

fn time_polls(edit driver: LineDriver, now: MonotonicTime, edit notices: List<Notice>) {
  began = Clock.monotonic()
  for _ in 0..100 { driver.poll(now, edit notices, has_interrupted: false) }
  took = Clock.monotonic() - began
  if took >= 100ms {
    panic("a hundred polls took {took}, and should take less than 0.1 s")
  }
}
