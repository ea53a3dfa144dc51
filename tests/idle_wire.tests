// A wire that goes idle for any reason but the limit mustn't make the queue long.

import random
import ../shortq { Buffers, Line, Options }
import ../simulated { Hardware }
import ./host { Host }
import ./polling { Polling, either_host }
import ./rig { Rig, packet }

test "downloads that are withdrawn or expire leave the queue short" {
  set_time_limit(120s)
  longest_wait: Duration? = each(none, 5ms)
  var host = Host(Line { capacity: 3_000_000, longest_wait })
  for _ in 0..300 {
    (start, first_tag) = (host.now(), host.is_told.size)
    host.post(2000)
    host.run_until(start + 2ms)
    host.post_urgent()
    host.run_until(start + 10ms)
    if longest_wait is none { host.withdraw(first_tag, count: 2000) }
    host.drain()
    expect host.rig.driver.totals().waiting == 0 and host.rig.driver.limit() <= 20_000
  }

  expect host.seen.worst_urgent_delay <= 250us and host.causes.is_empty()
}

test "a sender that gives up after a refusal leaves the queue short" {
  var rig = Rig(Options {}, Hardware {}, Buffers { address: 65_536, count: 16 })
  for _ in 0..300 {
    _ = rig.flood(10ms)
    rig.fill()
    while rig.driver.totals().waiting > 0 { rig.step() }
    rig.sleep(100ms)
    expect rig.driver.limit() <= 20_000
  }
}

type TestedSpeed = Int where 10 <= it <= 3000
type Micros = Int where 1 <= it <= 1000

// Each burst's length, and the rest after it, is drawn up to these. So the next burst can start at
// any point of the last one's tail.
data Bursts { speed: TestedSpeed, longest: Micros, longest_rest: Micros, seed: u32 }

// Twice what the wire takes in a refill's round trip of 52 us and a packet, and a quarter more.
fn short_limit(speed: Int) -> Int { 2 * (speed * 52 / 8 + 1500) * 5 / 4 + 1 }

fn up_to(edit rng: random.Rng, micros: Micros) -> Duration { (1 + rng.below(micros)) * 1us }

type Ending = expiry | withdrawal | withdrawal_and_sleep

test "no run of cancelled bursts builds up a long queue" (bursts: Bursts, ending: Ending) {
  longest_wait: Duration? = if ending is :expiry { bursts.longest * 1us } else { none }
  var rng = random.new(bursts.seed)
  var host =
    Host(Line { capacity: 1 << 30, longest_wait }, hardware: Hardware { speed: bursts.speed })

  host.rig.host_kind = either_host()
  for _ in 0..50 {
    first_tag = host.is_told.size
    host.post(300)
    host.run_until(host.now() + up_to(edit rng, bursts.longest))
    if ending is not :expiry { host.withdraw(first_tag, count: 300) }
    end = host.now() + up_to(edit rng, bursts.longest_rest)
    if ending is :withdrawal_and_sleep { host.poll_after(end - host.now()) }
    host.run_until(end)
    expect host.rig.driver.limit() <= short_limit(bursts.speed)
  }
}

test "a sender that keeps giving up builds no long queue, and can still fill the wire" (
  bursts: Bursts,
) {
  var rng = random.new(bursts.seed), rig = Rig(Options {}, Hardware { speed: bursts.speed })
  for _ in 0..50 {
    give_up_at = rig.card.now() + up_to(edit rng, bursts.longest)
    end = give_up_at + up_to(edit rng, bursts.longest_rest)
    rig.fill()
    while rig.card.wait(end - rig.card.now()) {
      rig.poll(has_interrupted: true)
      if rig.card.now() < give_up_at { rig.fill() }
    }

    expect rig.driver.limit() <= short_limit(bursts.speed)
  }

  _ = rig.flood(10ms)
  expect rig.flood(100ms) >= bursts.speed * 98 / 100
}

test "an occasional pair of packets that wait for the one buffer leaves the queue short" {
  set_time_limit(120s)
  var host = Host(Line { capacity: 30_000_000 }, buffer_count: 1), runs = 0
  for _ in 0..20_000 {
    if host.held() < 2_000_000 {
      host.post(1000 + runs % 20)
      host.post(2, packet(List.filled(10, 150)))
      runs += 1
    }

    host.post_urgent()
    host.run_until(host.now() + 1ms)
  }

  expect host.seen.most_on_card <= 20_000
  expect host.seen.worst_urgent_delay <= 250us
  expect host.wire_megabits() >= 980
}

// Runs of plain packets, each followed by some that need many slots or a buffer.
type RunSize = Int where 10 <= it <= 60
type OddCount = Int where 1 <= it <= 8
type BufferCount = u16 where 1 <= it <= 3
type RingShift = Int where 3 <= it <= 10
data Mix { run: RunSize, odd: OddCount, is_flattened: Bool }

test "no lack of slots or buffers builds up a long queue" (
  mix: Mix,
  buffer_count: BufferCount,
  ring_shift: RingShift,
) {
  options = Options { ring_size: 1 << ring_shift }
  var host = Host(Line { capacity: 30_000_000 }, buffer_count, options)
  odd_packet = packet(if mix.is_flattened { List.filled(10, 150) } else { List.filled(8, 187) })
  for round in 0..100 {
    host.post(mix.run + round % 20)
    host.post(mix.odd, odd_packet)
  }

  while host.held() > 0 {
    host.run_until(host.now() + 1ms)
    expect host.rig.driver.limit() <= 20_000
  }
}
