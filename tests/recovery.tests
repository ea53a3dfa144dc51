import ../card { Card }
import ../shortq { Cause, Learning, Notice, Options, Outcome, Totals }
import ../simulated { Fault }
import ./line_rig { LineRig, Post }
import ./polling { Polling, either_host }
import ./rig { Rig, contents, packet, plain }

test "a hang fails what's waiting at the deadline, and then sending goes on" {
  var rig = Rig()
  rig.host_kind = either_host()
  start = rig.card.now()
  rig.card.inject(each(Fault.stuck_transmitter, Fault.lost_notifications))
  scattered = packet(List.filled(10, 10))
  _ = rig.send([scattered, scattered, scattered, packet([5, 5])])
  expect rig.step() == :hang
  expect 1s <= rig.card.now() - start < 1001ms
  expect rig.outcomes() == List.filled(4, Outcome.failed(:hang))

  expect rig.send([scattered, scattered, scattered]) == [:accepted, :accepted, :accepted]
  rig.drain()
  expect rig.card.captured == List.filled(3, contents(scattered))
  expect rig.driver.totals() == Totals { accepted: 610, completed: 300, failed: 310 }
}

test "packets that left before a hang aren't reported as failed" {
  var rig = Rig()
  rig.host_kind = either_host()
  _ = rig.send(List.filled(3, packet([1250])))
  _ = rig.card.wait(25us)
  rig.card.inject(:stuck_transmitter)
  expect rig.step() is none
  expect rig.step() == :hang
  expect rig.outcomes() == [:sent, :sent, :failed(:hang)]
}

test "a steady sender can't hide a hang" {
  var rig = Rig()
  rig.host_kind = either_host()
  rig.card.inject(:stuck_transmitter)
  for _ in 0..10 {
    expect rig.poll(has_interrupted: false) is none
    _ = rig.send([packet([60])])
    _ = rig.card.wait(101ms)
  }

  expect rig.poll(has_interrupted: false) == :hang
}

test "a long silence isn't a hang, and doesn't shorten the next packet's time" {
  var rig = Rig()
  rig.host_kind = either_host()
  expect rig.step() is none
  _ = rig.card.wait(1h)
  _ = rig.send([packet([1500])])
  expect rig.poll(has_interrupted: false) is none
}

type TestedSpeed = Int where 100 <= it <= 10_000
type Mishap = fault(Fault) | new_speed(TestedSpeed)

// Each comes with the microseconds of traffic that follow it.
type Mishaps = List<(Mishap, u8)> where it.size <= 6

test "whatever has gone wrong, the wire gets busy again, behind a short queue" (mishaps: Mishaps) {
  var rig = Rig(Options { hang_timeout: 1ms, learning: Learning { patience: 1ms } }, plain)
  rig.host_kind = either_host()
  var speed = 1000
  for (mishap, micros) in mishaps {
    match mishap {
      :fault(fault) => rig.card.inject(fault)
      :new_speed(megabits) => {
        speed = megabits
        rig.card.change_link(megabits)
      }
    }

    _ = rig.flood((Int(micros) + 1) * 1us)
  }

  _ = rig.flood(15ms)
  expect rig.flood(10ms) >= speed * 98 / 100

  // A refill takes 52 us to reach the card.
  expect rig.driver.limit() <= (speed * 52 / 8 + 2 * 1500) * 5 / 4 + 1
}

test "a count that's ahead of the driver's, or has gone backward, resets the card" {
  var rig = Rig()
  rig.host_kind = either_host()
  _ = rig.send([packet([60])])
  rig.drain()
  _ = rig.send([packet([60])])
  rig.card.inject(:wrong_count(each(0, 3, 0xffff)))
  expect rig.poll(has_interrupted: false) == :bad_count
  _ = rig.send([packet([60])])
  rig.drain()
  expect rig.outcomes() == [:sent, :failed(:bad_count), :sent]
}

test "a count in the middle of a chain doesn't free its packet" {
  var rig = Rig()
  _ = rig.send([packet([10, 10]), packet([10, 10])])
  _ = rig.card.wait(1ms)
  rig.card.inject(:wrong_count(3))
  expect rig.poll(has_interrupted: true) is none
  expect rig.outcomes() == [:sent]
}

test "stopping settles every packet, and the card sends no more" {
  var rig = Rig()
  _ = rig.send(List.filled(3, packet([1250])))
  _ = rig.card.wait(15us)
  var card = take rig.card, notices = List<Notice>()
  totals = with Card = edit card { (take rig.driver).stop(edit notices) }
  expect notices.map(notice => notice.outcome) == [:sent, :failed(:stopped), :failed(:stopped)]
  expect totals == Totals { accepted: 3750, completed: 1250, failed: 2500 }
  while card.wait(1s) {}
  expect card.sent_bytes == 1250
}

test "a hang timeout may be as good as forever" {
  var rig = Rig(Options { hang_timeout: Duration.from_seconds(Int.max_value()) })
  _ = rig.send([packet([60])])
  expect rig.step() is none
  expect rig.outcomes() == [:sent]
}

test "a batch whose time is older than the card's allowance gets a healthy card reset" {
  var rig = LineRig(options: Options { hang_timeout: 10ms })
  rig.host_kind = either_host()
  _ = rig.card.wait(1s)
  (age, is_hung) = each((10_073us, false), (10_074us, true))
  rig.send_at(rig.card.now() - age, [Post(line: 1, tag: 1)])
  expect rig.poll(has_interrupted: false) == if is_hung { Cause.hang } else { none }
  expect rig.told() == if is_hung { [(1, :failed(:hang))] } else { [] }
}
