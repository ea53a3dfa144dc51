// Lost interrupts get the card reset. A host's other polls mustn't hide them, or be taken for them.

import ../shortq { Cause, Learning, Options, Outcome }
import ../simulated { Hardware }
import ./host { Host }
import ./line_rig { LineRig, Post, ended }
import ./polling { Polling, either_host }
import ./rig { Rig, packet, plain, unlimited }

test "a lost interrupt only delays a notice until the deadline" {
  var rig = Rig()
  rig.host_kind = either_host()
  rig.card.inject(:lost_interrupts)
  _ = rig.send([packet([60])])
  expect rig.step() == :missed_interrupt
  expect rig.outcomes() == [:sent]
}

test "an interrupt is due by the deadline of the first poll that beat it, even on an idle card" {
  var rig = Rig()
  rig.card.inject(:lost_interrupts)
  due = rig.card.now() + 1ms + 1_000_074us
  for _ in 0..2 {
    _ = rig.send([packet([60])])
    rig.sleep(1ms)
    expect rig.poll(has_interrupted: false) is none
  }

  rig.sleep(due - 1us - rig.card.now())
  expect rig.poll(has_interrupted: false) is none
  rig.sleep(1us)

  // A host that doesn't say is taken to have had an interrupt.
  rig.host_kind = either_host()
  expect rig.poll(has_interrupted: false)
    == if rig.host_kind is :says { Cause.missed_interrupt } else { none }

  expect rig.outcomes() == [:sent, :sent]
}

test "a host that's late costs a working card no packets" {
  var rig = Rig(Options { ..unlimited, hang_timeout: 1ms }, plain)
  _ = rig.send(List.filled(300, packet([1250])))
  (delay, is_all_sent) = each((2ms, false), (4ms, true))
  expect rig.poll_after(delay) == if is_all_sent { Cause.missed_interrupt } else { none }
  rig.drain()
  expect rig.outcomes() == List.filled(300, Outcome.sent)
}

// A host that said that no interrupts come would have this card reset for them.
test "a host that only polls at the deadline still learns to fill the wire" {
  var rig = Rig(Options { hang_timeout: 1ms }, Hardware { ..plain, interrupt_delay: 1h })
  rig.host_kind = :does_not_say
  _ = rig.flood(30ms)
  expect rig.flood(30ms) >= 995
}

test "a card that stops interrupting is back at full speed after one deadline" {
  var rig = Rig(Options {}, plain)
  rig.host_kind = either_host()
  _ = rig.flood(10ms)
  rig.card.inject(:lost_interrupts)
  _ = rig.flood(1s)
  expect rig.flood(10ms) >= 995
}

test "a host that also polls on a timer recovers from lost interrupts" {
  set_time_limit(120s)
  var host = Host()
  host.timer = each(1ms, 5ms, 100ms, 900ms)
  start = host.now()
  host.download(400ms)
  host.rig.card.inject(:lost_interrupts)
  host.download(start + 6s - host.now())
  host.measure()
  host.download(1s)
  expect host.causes == [:missed_interrupt]
  expect host.wire_megabits() >= 980 and host.seen.highest_limit <= 20_000
  expect host.seen.worst_urgent_delay <= 250us

  host.drain()
  expect host.is_told.all(is_told => is_told)
}

test "so does a host that posts just before each deadline's poll" {
  var host = Host()

  // A new driver's limit holds the second packet back, and one that has been learned doesn't.
  if each(false, true) {
    host.download(1ms)
    host.drain()
  }

  host.rig.card.inject(:lost_interrupts)
  end = host.now() + 5s
  host.post_urgent()
  while host.causes.is_empty() and host.now() <= end {
    expect not host.rig.card.wait(host.rig.driver.deadline() - host.now())
    host.post_urgent()
    host.poll(has_interrupted: false)
  }

  expect host.causes == [:missed_interrupt] and host.now() <= end
  host.post_urgent()
  expect host.rig.card.wait(1ms)
}

test "a timer's polls don't get a healthy, busy card reset" {
  set_time_limit(120s)
  var host = Host()
  host.timer = each(10us, 1ms, 100ms)
  host.download(5s)
  expect host.causes.is_empty() and host.rig.driver.totals().failed == 0
  expect host.wire_megabits() >= 980
}

test "nor one that's nearly idle" {
  set_time_limit(120s)
  var host = Host()
  host.timer = 10us
  end = host.now() + 10s
  while host.now() < end {
    host.post_urgent()
    host.run_until(min(host.now() + 3s, end))
  }

  expect host.causes.is_empty() and host.rig.driver.totals().completed == 400
}

test "an overdue interrupt fails what the card has, unless the link has changed first" {
  var rig = LineRig()
  start = rig.card.now()
  rig.card.inject(:lost_interrupts)
  rig.send([Post(line: 1, tag: 1)])
  expect not rig.card.wait(1ms)
  expect rig.poll(has_interrupted: false) is none
  expect rig.told() == [(1, :sent)]

  expect not rig.card.wait(start + 1_001_074us - rig.card.now())
  rig.send([Post(line: 1, tag: 2), Post(line: 0, tag: 3), Post(1, tag: 4), Post(0, tag: 5)])
  cause = each(Cause.missed_interrupt, Cause.link_change)
  if cause is :link_change { rig.card.change_link(1000) }
  notifications = rig.card.notifications
  expect rig.poll(has_interrupted: false) == cause
  expect rig.told()[1..] == ended([2, 3], :failed(cause))
  expect rig.card.notifications == notifications + 1

  expect rig.card.wait(1ms)
  rig.poll(has_interrupted: true)
  expect rig.told()[3..] == ended([5, 4], :sent)
  expect rig.driver.line_totals(0).failed == 1500 and rig.driver.line_totals(1).failed == 1500
}

type Micros = Int where 1 <= it <= 1500
type Count = Int where 0 <= it <= 20

// A host waits for at most `timer`, posts some packets and polls. Then it posts some more.
data Habit { timer: Micros, posts_before: Count, posts_after: Count }
type Habits = List<Habit> where 1 <= it.size <= 4

fn brisk_host(hardware: Hardware = Hardware {}) -> Host {
  options = Options { hang_timeout: 1ms, learning: Learning { patience: 1ms } }
  Host(options: options, hardware: hardware)
}

// Goes round the habits, with at least one packet waiting at the start of each round.
fn follow(edit host: Host, habits: [Habit], length: Duration) {
  end = host.now() + length
  while host.now() < end {
    if host.held() == 0 { host.post(1) }
    for habit in habits {
      longest = min(host.rig.driver.deadline() - host.now(), habit.timer * 1us)
      has_interrupted = host.rig.card.wait(longest)
      if host.held() < 100_000 { host.post(habit.posts_before) }
      host.poll(has_interrupted)
      if host.held() < 100_000 { host.post(habit.posts_after) }
    }
  }
}

test "however a host polls and posts, lost interrupts get one reset, and the queue gets short" (
  habits: Habits,
  healthy_for: Micros,
) {
  var host = brisk_host()
  follow(edit host, habits, healthy_for * 1us)
  host.rig.card.inject(:lost_interrupts)
  follow(edit host, habits, 10ms)
  expect host.causes == [:missed_interrupt]

  host.download(20ms)
  host.measure()
  host.download(5ms)
  expect host.wire_megabits() >= 980 and host.seen.highest_limit <= 20_000
}

// With the 2 us that a notification takes, this is within the hang timeout.
type InterruptDelay = Int where 0 <= it <= 998

test "however a host polls and posts, a healthy card isn't reset" (
  habits: Habits,
  delay: InterruptDelay,
) {
  var host = brisk_host(Hardware { interrupt_delay: delay * 1us })
  follow(edit host, habits, 10ms)
  expect host.causes.is_empty()
}
