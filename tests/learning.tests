import ../shortq { Buffers, Learning, Line, Options }
import ../simulated { Hardware }
import ./line_rig { LineRig, Post, brief, expired, posts, roomy, smallest }
import ./polling { HostKind, Polling, either_host }
import ./rig { Rig, fixed_at, packet, plain }

test "a packet may cross the limit, and none follows it" {
  var rig = Rig(fixed_at(3000))
  expect rig.send([packet([2999]), packet([9000]), packet([1])])
    == [:accepted, :accepted, :limit_reached]

  rig.drain()
  expect rig.send([packet([3000]), packet([1])]) == [:accepted, :limit_reached]
}

test "the limit settles near the least that keeps the wire busy" {
  speed = each(10, 1000, 10_000)
  size = each(300, 1500, 9000)
  (notify_delay, interrupt_delay) = each((2us, 50us), (0us, 0us), (100us, 10us), (20us, 200us))
  var rig = Rig(
    Options { learning: Learning { patience: 20ms } },
    Hardware { ..plain, speed, notify_delay, interrupt_delay },
  )

  _ = rig.flood(40ms, size)
  expect rig.flood(if speed == 10 { 2s } else { 60ms }, size) >= speed * 98 / 100

  // The wire can take this much between finishing a packet and hearing of its replacement.
  round_trip = speed * (notify_delay + interrupt_delay).micros() / 8
  expect rig.driver.limit() <= (round_trip + 2 * size) * 5 / 4 + 1
}

test "short packets fill the fastest link" {
  var rig = Rig(Options { ring_size: 32768 }, Hardware { ..plain, speed: 100_000 })
  _ = rig.flood(3ms, size: 64)
  expect rig.flood(1ms, size: 64) >= 99_500
}

test "without learning, a limit that's too low starves the wire" {
  var rig = Rig(fixed_at(3000), plain)
  expect rig.flood(10ms) < 500
}

test "a wire that's idle for lack of traffic moves the limit neither way" {
  var rig = Rig(Options {}, plain)
  _ = rig.flood(10ms)
  rig.drain()
  learned = rig.driver.limit()
  for _ in 0..50 {
    expect rig.send([packet([1500]), packet([60])]) == [:accepted, :accepted]
    rig.drain()
  }

  expect rig.driver.limit() == learned
}

test "bursts that come seldom go as fast as the first" {
  var rig = Rig(Options {}, Hardware { ..plain, notify_delay: 100us, interrupt_delay: 10us })
  _ = rig.flood(10ms)
  rig.drain()
  first = rig.burst(10)
  for _ in 0..10 {
    rig.sleep(200ms)
    expect rig.burst(10) == first
  }
}

type BurstSize = Int where 1 <= it <= 100
type Pause = idle | hang | link_flap
type Traffic = List<(BurstSize, Pause)> where it.size <= 10

// The limit after each burst, when the wire then stands still for `length`.
fn limits_with_pauses(traffic: Traffic, length: Duration, host_kind: HostKind) -> List<Int> {
  var rig = Rig(Options { hang_timeout: length, learning: Learning { patience: 1ms } }, plain)
  rig.host_kind = host_kind
  var limits = List<Int>()
  for (size, pause) in traffic {
    _ = rig.flood(size * 12us)
    limits.push(rig.driver.limit())

    // A hang is only noticed if packets are waiting.
    rig.fill()
    match pause {
      :idle => {}
      :hang => rig.card.inject(:stuck_transmitter)
      :link_flap => rig.card.change_link(1000)
    }

    while rig.driver.totals().waiting > 0 { rig.step() }
    rig.sleep(length)
  }

  limits
}

test "what's learned doesn't depend on how long the wire stands still" (traffic: Traffic) {
  host_kind = either_host()
  expect limits_with_pauses(traffic, 200us, host_kind) == limits_with_pauses(traffic, 1h, host_kind)
}

test "a wire that runs dry later than where the limit refused a packet hasn't starved" {
  var rig = Rig(Options { learning: Learning { min_bytes: 3000 } }, plain)
  rig.host_kind = either_host()
  _ = rig.send([packet([1250])])
  _ = rig.card.wait(20us)
  expect rig.send(List.filled(3, packet([1250]))) == [:accepted, :accepted, :limit_reached]
  rig.poll_after(15us)

  // This arrives in time to follow the packet that the limit had made the last.
  expect rig.send([packet([1250])]) == [:accepted]
  rig.drain()
  expect rig.driver.limit() == 3000
}

test "a send between a dry wire and its poll doesn't hide the starvation" {
  var rig = Rig(Options {}, plain)
  rig.fill()
  rig.sleep(1ms)
  rig.fill()
  rig.poll(has_interrupted: true)
  expect rig.driver.limit() == 1876
}

test "a refusal counts if its sender is back before a later poll finds more finished" {
  var rig = Rig(
    Options { learning: Learning { min_bytes: 4500 } },
    Hardware { ..plain, notify_delay: 100us, interrupt_delay: 0s },
  )

  rig.host_kind = either_host()
  rig.fill()
  rig.step()
  rig.poll(has_interrupted: false)
  is_in_time = each(true, false)
  if not is_in_time { rig.step() }

  // Either way, the wire runs dry before the card hears of this.
  expect rig.send([packet([1500])]) == [:accepted]
  rig.drain()
  expect rig.driver.limit() == if is_in_time { 5626 } else { 4500 }
}

test "polls that find nothing finished aren't slack" {
  var rig = Rig(Options {}, plain)
  rig.host_kind = either_host()
  _ = rig.flood(10ms)
  rig.drain()
  learned = rig.driver.limit()
  for _ in 0..5 { expect rig.step() is none }
  expect rig.driver.limit() == learned
}

test "a full ring doesn't raise the limit" {
  var rig = Rig(Options { ring_size: 8, learning: Learning { min_bytes: 1000 } }, plain)
  expect rig.flood(10ms, size: 100) < 500
  expect rig.driver.limit() == 1000
}

test "a slow host raises the limit, which comes down again when the host speeds up" {
  var rig = Rig(Options {}, plain)
  for _ in 0..40 {
    rig.fill()
    rig.poll_after(2ms)
  }

  expect 250_000 <= rig.driver.limit() <= 320_000
  expect rig.flood(1s) >= 995
  expect rig.driver.limit() <= 10_000
}

test "bursts that are each too short to lower the limit do so together" {
  var rig = Rig(Options { learning: Learning { patience: 5ms } }, plain)
  for _ in 0..40 {
    rig.fill()
    rig.poll_after(2ms)
  }

  expect rig.driver.limit() >= 250_000
  for _ in 0..50 {
    expect rig.burst(100) < 5ms
    rig.sleep(1ms)
  }

  expect rig.driver.limit() <= 10_000
}

test "a longer patience keeps the wire busy when notifications are slow" {
  var rig = Rig(
    Options { ring_size: 32768, learning: Learning { patience: 1s } },
    Hardware { ..plain, notify_delay: 10ms },
  )

  _ = rig.flood(1s)
  expect rig.flood(10s) >= 990
}

fn rig_with_bulk_line() -> LineRig {
  LineRig(
    [smallest, Line { capacity: 2_000_000 }],
    Options {},
    Hardware { ..roomy, is_capturing: false },
  )
}

test "held packets teach the limit, for a host that only posts and polls" {
  var rig = rig_with_bulk_line()
  start = rig.card.now()
  rig.send(posts(line: 1, 1, 1000))
  while rig.driver.totals().waiting > 0 { rig.step() }
  expect rig.card.now() - start <= 12_500us
  expect rig.driver.totals().completed == 1_500_000 and rig.driver.limit() == 7501
}

test "a withdrawal only stops a dry wire from raising the limit if nothing is left held" {
  var rig = rig_with_bulk_line()
  rig.send(posts(line: 1, 1, 3))
  (last, limit) = each((2, 1876), (3, 1))
  _ = rig.withdraw(2, u64(last))
  rig.step()
  expect rig.driver.limit() == limit
}

test "urgent packets pass a megabyte of bulk, and the wire stays busy" {
  var rig = rig_with_bulk_line(), posted_at = List<MonotonicTime>(), told = 0
  start = rig.card.now()
  while rig.card.now() < start + 1s {
    var batch = List.filled((1_000_000 - rig.driver.line_totals(1).held) / 1500, Post(1, tag: 1000))
    if rig.card.now() >= start + posted_at.size * 5ms {
      batch.push(Post(line: 0, tag: posted_at.size, [100]))
      posted_at.push(rig.card.now())
    }

    expect rig.send(batch).all(answer => answer is :accepted)
    wake_at = min(rig.driver.deadline(), start + posted_at.size * 5ms)
    if rig.card.wait(wake_at - rig.card.now()) { rig.poll(has_interrupted: true) }
    for notice in replace(edit rig.notices, []) {
      expect notice.outcome is :sent
      if notice.tag == 1000 { continue }
      expect rig.card.now() - posted_at[Int(notice.tag)] <= 200us
      told += 1
    }
  }

  expect told == 200
  expect rig.card.sent_bytes * 8 >= 990_000_000
}

test "a sender that offers only once a millisecond needs a lowest limit to fill the wire" {
  is_left_to_learn = each(true, false)
  options = Options { learning: Learning { min_bytes: if is_left_to_learn { 1 } else { 130_000 } } }
  var rig = Rig(options, Hardware {}, Buffers { address: 65_536, count: 2 }), sent_by_1s = 0
  start = rig.card.now()
  for tick in 1..=2000 {
    rig.fill()
    rig.run_until(start + tick * 1ms)
    if tick == 1000 { sent_by_1s = rig.card.sent_bytes }
  }

  megabits = (rig.card.sent_bytes - sent_by_1s) * 8 / 1_000_000
  if is_left_to_learn {
    expect megabits == 72 and rig.driver.limit() == 7501
  } else {
    expect megabits >= 990
  }
}

test "a held packet's refusal counts in the poll that expires it, unless it was withdrawn first" {
  var rig = LineRig([smallest, brief], Options {})
  rig.send(posts(line: 1, 1, 2))
  rig.sleep(10ms)
  if each(true, false) {
    rig.poll(has_interrupted: true)
    expect rig.told() == [(1, :sent), (2, expired)] and rig.driver.limit() == 1876
  } else {
    expect rig.withdraw(2, 2) == 1
    rig.poll(has_interrupted: true)
    expect rig.told() == [(2, :failed(:withdrawn)), (1, :sent)] and rig.driver.limit() == 1
  }
}

test "a refusal doesn't count if its packet had no buffer either" {
  var rig = Rig(Options {}, Hardware {}, Buffers { address: 65_536, count: 1 })
  scattered = packet(List.filled(9, 100))
  (second, limit) = each((scattered, 1), (packet([1500]), 1126))
  expect rig.send([scattered, second]) == [:accepted, :limit_reached]
  rig.step()
  expect rig.driver.limit() == limit
}

test "a refusal doesn't outlast a reset" {
  var rig = Rig(Options {}, plain)
  rig.host_kind = either_host()
  rig.card.inject(:stuck_transmitter)
  expect rig.send([packet([1500]), packet([1500])]) == [:accepted, :limit_reached]
  expect rig.step() == :hang
  expect rig.send([packet([1500])]) == [:accepted]
  rig.drain()
  expect rig.driver.limit() == 1
}
