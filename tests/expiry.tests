import ../shortq { Line, LineTotals }
import ./line_rig { LineRig, Post, brief, ended, expired, posts, smallest, unplugged, wire_of }
import ./polling { Polling, either_host }

test "a held packet expires at its longest wait, and the card's packets and deadline stay" {
  var rig = LineRig([brief, smallest])
  rig.host_kind = either_host()
  rig.card.inject(:stuck_transmitter)
  deadline = rig.card.now() + 1_000_074us
  batch = posts(line: 0, 1, 3) + [Post(line: 1, tag: 4)]
  rig.send(batch)
  expect rig.driver.deadline() == deadline
  expect rig.poll_after(4999us) is none
  expect rig.notices.is_empty() and rig.driver.deadline() == deadline
  expect rig.poll_after(1us) is none
  expect rig.told() == [(3, expired)]
  expect rig.card.notifications == 1 and rig.driver.deadline() == deadline

  expect rig.step() == :hang
  expect rig.card.now() == deadline and rig.card.notifications == 2
  expect rig.told() == [(3, expired)] + ended([1, 2], :failed(:hang))
  rig.drain()
  expect rig.told()[3..] == [(4, :sent)] and rig.card.captured == wire_of(batch, [4])
  expect rig.driver.line_totals(0) == LineTotals { accepted: 4500, failed: 4500 }
}

test "the poll that finds the link up expires packets before it feeds the card" {
  var rig = LineRig([brief, smallest], hardware: unplugged)
  batch = [Post(line: 1, tag: 1), Post(line: 0, tag: 2)]
  expect rig.send(batch) == [:accepted, :accepted] and rig.card.notifications == 0

  is_in_time = each(true, false)
  _ = rig.card.wait(if is_in_time { 4999us } else { 5ms })
  rig.card.change_link(100)
  expect rig.step() == :link_change
  expect rig.card.notifications == 1
  expect rig.told() == if is_in_time { [] } else { [(2, expired)] }

  rig.drain()
  expect rig.card.captured == wire_of(batch, if is_in_time { [2, 1] } else { [1] })
  expect rig.told() == [(2, if is_in_time { :sent } else { expired }), (1, :sent)]
}

test "a reset's notices come before those of the packets that expire, which go by line" {
  var rig = LineRig([brief, brief])
  rig.host_kind = either_host()
  rig.card.inject(:stuck_transmitter)
  rig.send(posts(line: 1, 1, 4) + posts(line: 0, 5, 6))
  expect rig.step() == :hang
  expect rig.told() == ended([1, 2], :failed(:hang)) + ended([5, 6, 3, 4], expired)
  expect rig.card.notifications == 1
}

test "a packet's age counts from its own batch, and a reset doesn't start it over" {
  var rig = LineRig([brief], hardware: unplugged)
  rig.host_kind = either_host()
  rig.send([Post(line: 0, tag: 1)])
  rig.poll_after(2ms)
  rig.send([Post(line: 0, tag: 2)])
  rig.card.change_link(none)
  expect rig.poll_after(1ms) == :link_change
  rig.poll_after(2ms)
  expect rig.told() == [(1, expired)]
  rig.poll_after(2ms)
  expect rig.told() == ended([1, 2], expired)
}

test "a post expires nothing, even to make room" {
  var rig = LineRig([brief], hardware: unplugged)
  rig.host_kind = either_host()
  rig.send([Post(line: 0, tag: 1, [9216])])
  _ = rig.card.wait(1h)
  expect rig.send([Post(line: 0, tag: 2)]) == [:line_full]
  rig.poll(has_interrupted: false)
  expect rig.send([Post(line: 0, tag: 2)]) == [:accepted]
}

test "held packets alone never make a hang, and without a longest wait they stay" {
  var rig = LineRig([smallest], hardware: unplugged)
  rig.host_kind = either_host()
  rig.send([Post(line: 0, tag: 1)])
  for _ in 0..5 { expect rig.step() is none }
  expect rig.notices.is_empty()
  rig.card.change_link(1000)
  rig.drain()
  expect rig.told() == [(1, :sent)]
}

test "a longest wait may be as good as forever" {
  line = Line { ..smallest, longest_wait: Duration.from_seconds(Int.max_value()) }
  var rig = LineRig([line], hardware: unplugged)
  rig.host_kind = either_host()
  rig.send([Post(line: 0, tag: 1)])
  rig.poll_after(1_000_000h)
  expect rig.notices.is_empty()
}

test "no packet expires behind one whose batch had a later time, until that one has gone" {
  var rig = LineRig([brief], hardware: unplugged)
  rig.host_kind = either_host()
  start = rig.card.now()
  batch = posts(line: 0, 0, 4)
  for at, time in [start + 2ms, MonotonicTime.distant_future(), start, start + 3ms, start + 1ms] {
    rig.send_at(time, [batch[at]])
  }

  rig.poll_after(5ms)
  expect rig.notices.is_empty()
  rig.poll_after(1h)
  expect rig.told() == [(0, expired)]
  rig.card.change_link(1000)
  rig.drain()

  // The poll that finds the link hands over two packets, which leaves the last two in front.
  expect rig.card.captured == wire_of(batch, [1, 2])
  expect rig.told()[1..] == ended([1, 2], :sent) + ended([3, 4], expired)
}

test "a packet with an older time expires once those ahead of it have gone" {
  var rig = LineRig([smallest, Line { capacity: 3_000_000, longest_wait: 1s }], hardware: unplugged)
  rig.host_kind = either_host()
  start = rig.card.now()
  for at, time in [10s, 8s, 10s] { rig.send_at(start + time, [Post(line: 1, tag: at + 1)]) }
  rig.poll_after(10s)
  expect rig.notices.is_empty()
  expect rig.withdraw(1, 1) == 1
  rig.poll(has_interrupted: false)
  expect rig.told()[1..] == [(2, expired)]
  rig.poll_after(1s)
  expect rig.told()[2..] == [(3, expired)]
}
