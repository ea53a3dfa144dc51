import ../shortq { Buffers, Options }
import ./polling { Polling }
import ./rig { Rig, contents, packet, unlimited }

test "eight pieces keep their descriptors, and nine share one" {
  var rig = Rig(Options { ..unlimited, ring_size: 8 })
  eight = packet([1, 2, 3, 4, 0, 0, 5, 6, 7, 8])
  nine = packet([1, 2, 3, 4, 0, 5, 6, 7, 8, 9])
  expect rig.send([eight, nine]) == [:accepted, :ring_full]
  rig.drain()

  seven = packet(List.filled(7, 10))
  expect rig.send([nine, seven]) == [:accepted, :accepted]
  rig.drain()
  expect rig.card.captured == [eight, nine, seven].map(contents)
}

test "a buffer isn't reused until its packet has left" {
  var rig = Rig()
  packets = List.filled_by(5, n => packet(List.filled(9, 1024), start: 100 * n))
  expect rig.send(packets[..4]) == [:accepted, :accepted, :accepted, :buffers_full]
  expect rig.card.wait(1ms)
  rig.poll(has_interrupted: true)
  expect rig.notices.size == 1
  expect rig.send(packets[3..]) == [:accepted, :buffers_full]
  rig.drain()
  expect rig.card.captured == packets[..4].map(contents)
}

test "a packet that needs no buffer doesn't wait for one" {
  var rig = Rig()
  _ = rig.send(List.filled(3, packet(List.filled(9, 1))))
  expect rig.send([packet([60])]) == [:accepted]
}

test "the largest packet can come a byte at a time" {
  var rig = Rig()
  scattered = packet(List.filled(2304, 1))
  bytes = scattered + scattered + scattered + scattered
  expect rig.send([bytes]) == [:accepted]
  rig.drain()
  expect rig.card.captured == [contents(bytes)]
}
