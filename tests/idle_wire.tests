// A wire that goes idle for any reason but the limit mustn't make the queue long.

import ../shortq { Buffers, Line, Options }
import ../simulated { Hardware }
import ./host { Host }
import ./rig { Rig, packet }

test "downloads that are withdrawn or expire leave the queue short" {
  set_time_limit(120s)
  longest_wait: Duration? = each(none, 5ms)
  var host = Host(Line { capacity: 3_000_000, longest_wait })
  for _ in 0..300 {
    (start, first_tag) = (host.now(), host.is_told.size)
    host.post(2000)
    host.run_until(start + 2ms)
    host.post_urgent()
    host.run_until(start + 10ms)
    if longest_wait is none { host.withdraw(first_tag, count: 2000) }
    host.drain()
    host.run_until(host.now() + 100ms)
    expect host.rig.driver.limit() <= 20_000
  }

  expect host.seen.worst_urgent_delay <= 250us and host.causes.is_empty()
}

test "a sender that gives up after a refusal leaves the queue short" {
  var rig = Rig(Options {}, Hardware {}, Buffers { address: 65_536, count: 16 })
  for _ in 0..300 {
    _ = rig.flood(10ms)
    rig.fill()
    while rig.driver.totals().waiting > 0 { rig.step() }
    rig.sleep(100ms)
    expect rig.driver.limit() <= 20_000
  }
}

test "an occasional pair of packets that wait for the one buffer leaves the queue short" {
  set_time_limit(120s)
  var host = Host(Line { capacity: 30_000_000 }, buffer_count: 1), runs = 0
  for _ in 0..20_000 {
    if host.held() < 2_000_000 {
      host.post(1000 + runs % 20)
      host.post(2, packet(List.filled(10, 150)))
      runs += 1
    }

    host.post_urgent()
    host.run_until(host.now() + 1ms)
  }

  expect host.seen.most_on_card <= 20_000
  expect host.seen.worst_urgent_delay <= 250us
  expect host.wire_megabits() >= 980
}

// Runs of plain packets, each followed by some that need many slots or a buffer.
type RunSize = Int where 10 <= it <= 60
type OddCount = Int where 1 <= it <= 8
type BufferCount = u16 where 1 <= it <= 3
type RingShift = Int where 3 <= it <= 10
data Mix { run: RunSize, odd: OddCount, is_flattened: Bool }

test "no lack of slots or buffers builds up a long queue" (
  mix: Mix,
  buffer_count: BufferCount,
  ring_shift: RingShift,
) {
  options = Options { ring_size: 1 << ring_shift }
  var host = Host(Line { capacity: 30_000_000 }, buffer_count, options)
  odd_packet = packet(if mix.is_flattened { List.filled(10, 150) } else { List.filled(8, 187) })
  for round in 0..100 {
    host.post(mix.run + round % 20)
    host.post(mix.odd, odd_packet)
  }

  while host.held() > 0 {
    host.run_until(host.now() + 1ms)
    expect host.rig.driver.limit() <= 20_000
  }
}
