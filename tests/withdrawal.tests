import ../shortq { Line, LineTotals, Notice, Options, Outcome, Posting, Totals }
import ./line_rig { LineRig, Post, brief, ended, expired, posts, smallest, unplugged, wire_of }
import ./polling { Polling, either_host }
import ./rig { fixed_at }

const withdrawn = Outcome.failed(:withdrawn)

test "withdrawn packets get their notices at once, count as failed and are never sent" {
  var rig = LineRig()
  batch = posts(line: 1, 1, 6)
  rig.send(batch)
  expect rig.withdraw(4, 5) == 2
  expect rig.notices == [u64(4), 5].map(tag => Notice { tag, size: 1500, outcome: withdrawn })
  expect rig.driver.line_totals(1)
    == LineTotals { accepted: 9000, failed: 3000, waiting: 6000, held: 3000 }

  expect rig.card.notifications == 1
  rig.drain()
  expect rig.card.captured == wire_of(batch, [1, 2, 3, 6])
  expect rig.told() == ended([4, 5], withdrawn) + ended([1, 2, 3, 6], :sent)
}

test "a withdrawal goes by line and oldest first, and takes each packet that shares a tag" {
  var rig = LineRig()
  batch = [1, 2, 12, 10].map(tag => Post(line: 1, tag))
    + [Post(line: 0, tag: 11, [100]), Post(line: 0, tag: 20), Post(line: 0, tag: 11, [200])]

  rig.send(batch)
  expect rig.withdraw(10, 12) == 4
  expect rig.told() == ended([11, 11, 12, 10], withdrawn)
  expect rig.notices.map(notice => notice.size) == [100, 200, 1500, 1500]

  rig.drain()
  expect rig.card.captured == wire_of(batch, [1, 2, 20])
  expect rig.driver.totals() == Totals { accepted: 7800, completed: 4500, failed: 3300 }
}

test "a withdrawn packet's room is free at once, and its tag can be used again" {
  var rig = LineRig()
  batch = posts(line: 1, 1, 9)
  expect rig.send(batch) == List.filled(8, Posting.accepted) + [:line_full]
  expect rig.withdraw(8, 8) == 1
  expect rig.send(posts(line: 1, 8, 9)) == [:accepted, :line_full]

  rig.drain()
  expect rig.card.captured == wire_of(batch, [1, 2, 3, 4, 5, 6, 7, 8])
  expect rig.told() == [(8, withdrawn)] + ended([1, 2, 3, 4, 5, 6, 7, 8], :sent)
}

test "a range that matches nothing, or is backward, withdraws nothing" {
  var rig = LineRig()
  batch = posts(line: 1, 1, 4)
  rig.send(batch)
  expect rig.withdraw(5, 100) == 0 and rig.withdraw(4, 3) == 0
  expect rig.notices.is_empty() and rig.card.notifications == 1
  expect rig.driver.line_totals(1) == LineTotals { accepted: 6000, waiting: 6000, held: 3000 }
  expect rig.driver.totals() == Totals { accepted: 6000, waiting: 6000 }

  expect rig.withdraw(4, 4) == 1
  expect rig.withdraw(4, 4) == 0
  rig.drain()
  expect rig.card.captured == wire_of(batch, [1, 2, 3])
}

test "every tag can be withdrawn with the link down, and a stop then owes nothing" {
  var rig = LineRig(hardware: unplugged)
  largest = u64.max_value()
  rig.send([Post { ..Post(line: 1, tag: 1), tag: largest }, Post(0, tag: 7), Post(0, tag: 0)])
  expect rig.withdraw(0, largest) == 3
  expected = ended([7, 0, largest], withdrawn)
  expect rig.told() == expected
  expect rig.stop() == (Totals { accepted: 4500, failed: 4500 }, expected)
}

test "a withdrawal takes an overdue packet, expires none, and keeps ages and the deadline" {
  var rig = LineRig([brief, smallest])
  rig.host_kind = either_host()
  rig.card.inject(:stuck_transmitter)
  deadline = rig.card.now() + 1_000_074us
  rig.send(posts(line: 0, 1, 4))
  expect rig.driver.deadline() == deadline
  _ = rig.card.wait(3ms)
  rig.send([Post(line: 0, tag: 5)])
  _ = rig.card.wait(3ms)

  expect rig.withdraw(3, 3) == 1
  expect rig.told() == [(3, withdrawn)] and rig.driver.deadline() == deadline
  rig.poll(has_interrupted: false)
  expect rig.told()[1..] == [(4, expired)]
  rig.poll_after(1999us)
  expect rig.notices.size == 2
  rig.poll_after(1us)
  expect rig.told()[2..] == [(5, expired)] and rig.driver.deadline() == deadline
}

test "packets that the card has aren't withdrawn, whether or not they've left" {
  var rig = LineRig()
  rig.host_kind = either_host()
  batch = posts(line: 1, 1, 4)
  rig.send(batch)
  has_interrupted = rig.card.wait(each(0s, 1ms))
  expect rig.withdraw(1, 3) == 1
  expect rig.told() == [(3, withdrawn)]

  rig.poll(has_interrupted)
  rig.drain()
  expect rig.card.captured == wire_of(batch, [1, 2, 4])
  expect rig.told()[1..] == ended([1, 2, 4], :sent)
}

test "a withdrawal past the deadline leaves a hung card to the next poll" {
  var rig = LineRig()
  rig.host_kind = either_host()
  rig.card.inject(:stuck_transmitter)
  rig.send(posts(line: 1, 1, 3))
  _ = rig.card.wait(2s)
  expect rig.withdraw(1, 3) == 1
  expect rig.told() == [(3, withdrawn)]
  expect rig.poll(has_interrupted: false) == :hang
  expect rig.told()[1..] == ended([1, 2], :failed(:hang))
}

test "withdrawing a packet that waits for the ring or a buffer lets those behind it go" {
  var rig = LineRig(options: Options { ..fixed_at(100_000), ring_size: 8 })

  // Two packets fit, and the third needs three more slots, or a third buffer.
  pieces = List.filled(each(3, 9), 10)
  batch = [1, 2, 3].map(tag => Post(line: 0, tag, pieces)) + [Post(1, tag: 4), Post(0, tag: 5)]
  rig.send(batch)
  deadline = rig.driver.deadline()
  rig.sleep(1ms)
  expect rig.card.captured == wire_of(batch, [1, 2])

  expect rig.withdraw(3, 3) == 1
  expect rig.card.notifications == 2 and rig.driver.deadline() == deadline
  rig.sleep(1ms)
  expect rig.card.captured == wire_of(batch, [1, 2, 5, 4])
  expect rig.told() == [(3, withdrawn)]
}

test "no packet in the range slips out when the one that held it up is withdrawn" {
  var rig = LineRig(options: Options { ..fixed_at(100_000), ring_size: 8 })
  batch = [1, 2].map(tag => Post(line: 0, tag, List.filled(5, 10))) + posts(line: 1, 3, 4)
  rig.send(batch)
  expect rig.withdraw(2, 3) == 2
  rig.drain()
  expect rig.card.captured == wire_of(batch, [1, 4])
}

test "a withdrawal can send an overdue packet that a poll would have expired" {
  var rig = LineRig([smallest, brief], fixed_at(100_000))
  rig.host_kind = either_host()
  rig.send([1, 2, 3].map(tag => Post(line: 1, tag, List.filled(9, 100))) + [Post(line: 1, tag: 4)])
  rig.sleep(500ms)
  if each(true, false) {
    expect rig.withdraw(3, 3) == 1
    expect rig.told() == [(3, withdrawn)]
    rig.poll_after(1ms)
    expect rig.told()[1..] == ended([1, 2, 4], :sent)
  } else {
    rig.poll_after(1ms)
    expect rig.told() == ended([1, 2], :sent) + ended([3, 4], expired)
  }
}
