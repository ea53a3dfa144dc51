// Holds a million packets in a line, with their batches' times out of order. Polls that looked
// through the line would take seconds.

import random
import shortq { Line }
import ./rig { Backlog, million, notice }

const lines = [Line { capacity: 9216 }, Line { capacity: 3_000_000, longest_wait: 1s }]

fn main() {
  hold_one_old_batch()
  for seed, spread in [1ms, 500ms, 2s, 1h] { hold_drawn_batches(u32(seed), spread) }
}

fn hold_one_old_batch() {
  var backlog = Backlog(lines)
  start = backlog.card.now()
  backlog.post(start + 10s, line: 1, first: 0, count: million)
  backlog.post(start + 8s, line: 1, first: million, count: 1)

  time_polls(edit backlog, start + 10s)
  backlog.poll(start + 11s - 1us)
  if not backlog.notices.is_empty() { panic("nothing should expire before the oldest packet does") }
  backlog.poll(start + 11s)
  expected = List.filled_by(million + 1, tag => notice(tag, :failed(:expired)))
  if backlog.notices != expected { panic("every packet should expire, in order") }
}

// Each batch's time is drawn from within `spread`, and the polls come as those times fall due.
fn hold_drawn_batches(seed: u32, spread: Duration) {
  var backlog = Backlog(lines), rng = random.new(seed)
  start = backlog.card.now()
  for first in 0..million by 1000 {
    backlog.post(start + rng.below(spread.micros()) * 1us, line: 1, first, count: 1000)
  }

  for quarter in 0..=4 {
    // The first poll may have many packets to expire, and the others have none.
    now = start + 1s + spread * quarter / 4
    backlog.poll(now)
    time_polls(edit backlog, now)
  }

  if backlog.notices.size != million { panic("every packet should expire in the end") }
}

fn time_polls(edit backlog: Backlog, now: MonotonicTime) {
  began = Clock.monotonic()
  for _ in 0..100 { backlog.poll(now) }
  took = Clock.monotonic() - began
  if took >= 100ms {
    panic("a hundred polls took {took}, and should take less than 0.1 s")
  }
}
