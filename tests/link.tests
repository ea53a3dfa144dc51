import ../shortq { Learning, Options }
import ../simulated { Hardware }
import ./polling { Polling, either_host }
import ./rig { Rig, packet, plain, unlimited }

test "a change of speed fails what hadn't left, and sending goes on" {
  var rig = Rig()
  _ = rig.send(List.filled(2, packet([1250])))
  _ = rig.card.wait(15us)
  rig.card.change_link(each(100, 1000))
  expect rig.step() == :link_change
  _ = rig.send([packet([1250])])
  rig.drain()
  expect rig.outcomes() == [:sent, :failed(:link_change), :sent]
}

test "the limit is learned again for each speed" {
  var rig = Rig(Options {}, Hardware { ..plain, speed: 10_000 })
  _ = rig.flood(10ms)
  expect rig.driver.limit() > 60_000

  rig.card.change_link(100)
  expect rig.flood(50ms) >= 98
  expect rig.driver.speed() == 100 and rig.driver.limit() < 4000

  rig.card.change_link(10_000)
  _ = rig.flood(2ms)
  expect rig.flood(10ms) >= 9950
}

test "the limit keeps its bounds at a new speed" {
  var rig = Rig(Options { learning: Learning { min_bytes: 2000, max_bytes: 5000 } }, plain)
  _ = rig.flood(1ms)
  rig.card.change_link(10_000)
  expect rig.step() == :link_change
  expect rig.driver.limit() == 2000
  _ = rig.flood(1ms)
  expect rig.driver.limit() == 5000
}

test "a hang doesn't cost what has been learned" {
  var rig = Rig(Options {}, plain)
  rig.host_kind = either_host()
  _ = rig.flood(10ms)
  learned = rig.driver.limit()
  rig.card.inject(:stuck_transmitter)
  expect rig.step() == :hang
  expect rig.driver.limit() == learned
}

test "nothing is accepted while the link is down, and its return needs no interrupt" {
  var rig = Rig(unlimited, Hardware { ..plain, speed: none })
  rig.host_kind = either_host()
  expect rig.send([packet([60])]) == [:link_down]
  expect rig.step() is none

  rig.card.inject(:lost_interrupts)
  rig.card.change_link(1000)
  expect rig.step() == :link_change
  expect rig.send([packet([60])]) == [:accepted]
}

test "a sender that keeps trying doesn't put off the poll that finds the link again" {
  var rig = Rig(unlimited, Hardware { ..plain, speed: none })
  deadline = rig.driver.deadline
  _ = rig.card.wait(500ms)
  expect rig.send([packet([60])]) == [:link_down]
  expect rig.driver.deadline == deadline
}

test "a large packet on a slow link isn't taken for a hang" {
  var rig = Rig(Options { hang_timeout: 1ms }, Hardware { ..plain, speed: 1 })
  _ = rig.send([packet([9216])])
  expect rig.step() is none
  expect rig.outcomes() == [:sent]
}
