// The simulated card's answers always agree with each other. These tests choose each one, since a
// card can move on, or break, between its status and its reset. This card has no interrupts, so
// the host doesn't say whether one came, except where a test passes `has_interrupted`.

import ../card { Card, Descriptor, Progress, Restart, RingSize, Speed }
import ../shortq { Cause, Driver, Fragment, Notice, Outcome, without_waiting }
import ./rig { buffers, packet }

data ScriptedCard {
  progress: Progress = Progress { done: 0, ran_dry_at: none },
  restart: Restart = Restart { done: 0, speed: 1000 },
}

ScriptedCard is Card {
  fn reset(self, _ring_size: RingSize) -> Restart { @restart }
  fn write(self, _slot: Size, _descriptor: Descriptor) {}
  fn copy_memory(self, _from: u64, _to: u64, _size: u16) {}
  fn notify(self, _written: u16) {}
  fn status(self) -> Progress { @progress }
}

const start = MonotonicTime.distant_past()

fn started() -> Driver {
  with Card = ScriptedCard {} { Driver(start, buffers) }
}

// Offers packets of 1,000 bytes, in two descriptors each.
fn offer(edit driver: Driver, count: Int) {
  with Card = ScriptedCard {} {
    without_waiting(no_wait => driver.send(start, no_wait, add => {
      for tag in 0..count { _ = add(u64(tag), packet([500, 500])) }
    }))
  }
}

// Has a poll reset the card for the given cause, and returns the outcomes that the senders hear.
fn reset_for(edit driver: Driver, cause: Cause, restart: Restart) -> List<Outcome> {
  progress = Progress {
    done: if cause is :bad_count { 1000 } else { 2 },
    ran_dry_at: none,
    has_link_changed: cause is :link_change,
  }

  var notices = List<Notice>()
  with Card = ScriptedCard { progress, restart } {
    expect driver.poll(driver.deadline, edit notices) == cause
  }

  notices.map(notice => notice.outcome)
}

// A driver that has two packets waiting, in descriptors 2 to 5. The wire starved after an earlier
// one, which raised the limit from 1 byte to 1,251.
fn busy_driver() -> Driver {
  var driver = started()
  offer(edit driver, 2)
  var notices = List<Notice>()
  with Card = ScriptedCard { progress: Progress { done: 2, ran_dry_at: 2 } } {
    driver.poll(start, edit notices)
  }

  offer(edit driver, 2)
  expect driver.limit() == 1251 and driver.totals().waiting == 2000
  driver
}

test "the reset's count says which packets were sent, though the status showed none" {
  cause = each(Cause.hang, Cause.link_change)
  (done, sent) = each((2, 0), (3, 0), (4, 1), (5, 1), (6, 2))
  var driver = busy_driver()
  expect reset_for(edit driver, cause, Restart { done: u16(done), speed: 1000 })
    == List.filled(sent, Outcome.sent) + List.filled(2 - sent, Outcome.failed(cause))
}

test "every packet fails if the reset's count is impossible" {
  cause = each(Cause.hang, Cause.link_change)
  var driver = busy_driver()
  expect reset_for(edit driver, cause, Restart { done: each(0, 1, 7, 0xffff), speed: 1000 })
    == [:failed(cause), :failed(cause)]
}

test "stopping doesn't believe an impossible count either" {
  var notices = List<Notice>()
  with Card = ScriptedCard { restart: Restart { done: each(1, 7), speed: 1000 } } {
    busy_driver().stop(edit notices)
  }

  expect notices.map(notice => notice.outcome) == [:failed(:stopped), :failed(:stopped)]
}

test "after an impossible status, even a believable count from the reset is ignored" {
  var driver = busy_driver()
  expect reset_for(edit driver, :bad_count, Restart { done: each(4, 6), speed: 1000 })
    == [:failed(:bad_count), :failed(:bad_count)]
}

test "a reset forgets the limit if the speed differs, whatever its cause" {
  cause = each(Cause.hang, Cause.link_change, Cause.bad_count)
  speed: Speed? = each(none, 100, 1000, 10_000)
  var driver = busy_driver()
  _ = reset_for(edit driver, cause, Restart { done: 2, speed })
  expect driver.speed() == speed
  expect driver.limit() == if speed == 1000 { 1251 } else { 1 }
}

test "a reset sets a new deadline, which allows for the largest packet at the new speed" {
  cause = each(Cause.hang, Cause.link_change, Cause.bad_count)
  speed: Speed? = each(none, 1, 1000)
  var driver = busy_driver()
  now = driver.deadline
  _ = reset_for(edit driver, cause, Restart { done: 2, speed })
  expect driver.deadline - now == match speed {
    none => 1s
    some(1) => 1s + 73_728us
    else => 1s + 74us
  }
}

test "after a missed interrupt, the status says what was sent and the reset says the speed" {
  speed: Speed? = each(none, 100, 1000)
  card = ScriptedCard {
    progress: Progress { done: 6, ran_dry_at: 6 },
    restart: Restart { done: each(2, 6, 0xffff), speed },
  }

  var driver = busy_driver(), notices = List<Notice>()
  with Card = card {
    expect driver.poll(driver.deadline, edit notices) == :missed_interrupt
  }

  expect notices.map(notice => notice.outcome) == [:sent, :sent]
  expect driver.speed() == speed
  expect driver.limit() == if speed == 1000 { 1251 } else { 1 }
}

test "when an interrupt is overdue, the reset's count says which packets were sent" {
  (done, sent) = each((4, 0), (6, 1), (8, 2), (0xffff, 0))
  var driver = busy_driver(), notices = List<Notice>()
  card = ScriptedCard {
    progress: Progress { done: 4, ran_dry_at: none },
    restart: Restart { done: u16(done), speed: 1000 },
  }

  with Card = card {
    expect driver.poll(start, edit notices, has_interrupted: false) is none
    offer(edit driver, 1)
    expect driver.poll(driver.deadline, edit notices, has_interrupted: false) == :missed_interrupt
  }

  expect notices.map(notice => notice.outcome)
    == List.filled(1 + sent, Outcome.sent)
      + List.filled(2 - sent, Outcome.failed(:missed_interrupt))
}

// This is here since the scripted card takes any address.
test "a packet may end at the last address, and not run past it" {
  var driver = started()
  with Card = ScriptedCard {} {
    without_waiting(no_wait => driver.send(start, no_wait, add => {
      expect add(1, [Fragment { address: u64.max_value(), size: 1 }]) == :accepted
      expect add(2, [Fragment { address: u64.max_value(), size: 2 }]) fails :bad_address
    }))
  }
}

// Counts are small here, so that many of them are believable.
type Count = u16 where it <= 12
data Answers { done: Count, ran_dry_at: Count?, has_link_changed: Bool, done_at_reset: Count }

test "whatever the card answers, each packet gets one notice" (
  rounds: List<(Answers, Speed?, Bool, Bool)>,
) {
  var driver = started(), notices = List<Notice>(), accepted: u64 = 0
  for (answers, speed, is_late, has_interrupted) in rounds {
    card = ScriptedCard {
      progress: Progress {
        done: answers.done,
        ran_dry_at: answers.ran_dry_at.map(count => u16(count)),
        has_link_changed: answers.has_link_changed,
      },
      restart: Restart { done: answers.done_at_reset, speed },
    }

    now = if is_late { driver.deadline } else { driver.deadline - 1ms }
    with Card = card {
      without_waiting(no_wait => driver.send(now, no_wait, add => {
        for pieces in [2, 9, 1] {
          if add(accepted, packet(List.filled(pieces, 10))) is :accepted { accepted += 1 }
        }
      }))

      driver.poll(now, edit notices, has_interrupted)
    }
  }

  totals = with Card = ScriptedCard {} { driver.stop(edit notices) }
  expect notices.map(notice => notice.tag) == List.filled_by(Int(accepted), tag => u64(tag))
  expect totals.accepted == notices.sum(notice => notice.size)
}
