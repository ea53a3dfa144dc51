import ../shortq { Fragment, Notice, Options, Totals }
import ./polling { Polling, either_host }
import ./rig { Rig, contents, packet, unlimited }

test "packets reach the wire whole, and their senders are told in order" {
  var rig = Rig()
  packets = [packet([14, 20, 1000]), packet([60], start: 3000), packet([0, 5, 0, 5, 0])]
  expect rig.send(packets) == [:accepted, :accepted, :accepted]
  expect rig.driver.totals() == Totals { accepted: 1104, waiting: 1104 }

  rig.drain()
  expect rig.card.captured == packets.map(contents)
  expect rig.notices.map(notice => (notice.tag, notice.size)) == [(0, 1034), (1, 60), (2, 10)]
  expect rig.driver.totals() == Totals { accepted: 1104, completed: 1104 }
}

test "no notice comes before the packet has left" {
  var rig = Rig()
  rig.host_kind = either_host()
  _ = rig.send([packet([1250])])
  rig.poll_after(11us)
  expect rig.notices.is_empty()
  rig.poll_after(1us)
  expect rig.notices.size == 1
}

test "a batch costs one notification, and an empty one costs none" {
  var rig = Rig()
  _ = rig.send(List.filled(50, packet([100, 100])))
  _ = rig.send([])
  expect rig.card.notifications == 1
}

test "a batch that fails is still announced" {
  var rig = Rig()
  expect rig.send([packet([100]), packet([])]) fails :empty
  rig.drain()
  expect rig.card.captured == [contents(packet([100]))]
}

test "a packet has 1 to 9216 bytes" {
  var rig = Rig()
  expect rig.send([packet([0, 0])]) fails :empty
  expect rig.send([packet([9000, 217])]) fails :too_large
  expect rig.send([[Fragment { address: 0, size: 0xffff_ffff }]]) fails :too_large
  expect rig.driver.totals() == Totals {}
  expect rig.send([packet([1]), packet([9000, 216])]) == [:accepted, :accepted]
}

test "a chain goes into the ring whole or not at all, even around its end" {
  var rig = Rig(Options { ..unlimited, ring_size: 8 })
  five = packet([1, 2, 3, 4, 5])
  expect rig.send([five, five]) == [:accepted, :ring_full]
  rig.drain()
  expect rig.send([five, packet([6, 7, 8]), packet([9])]) == [:accepted, :accepted, :ring_full]
  rig.drain()
  expect rig.card.captured == [five, five, packet([6, 7, 8])].map(contents)
}

test "the card's 16-bit counts wrap around, with the largest ring full" {
  var rig = Rig(Options { ..unlimited, ring_size: 32768 })
  batch = List.filled(4097, packet(List.filled(8, 1)))
  for _ in 0..3 {
    expect rig.send(batch).count(answer => answer is :accepted) == 4096
    while rig.card.wait(1ms) {}  // One poll then sees the whole ring finish.
    rig.poll(has_interrupted: true)
    expect rig.driver.totals().waiting == 0
  }

  expect rig.notices.size == 3 * 4096
}
