// This brings the package's public modules together, so that shortq.stet's claims about who may use
// the card's ring are checked against all of them. It also has the claims that are about several
// calls. The package's users can't import it.

import ./account
import ./card
import ./shortq { Buffers, Driver, Fragment, Line, LineDriver, Notice, Options, without_waiting }
import ./simulated

// Something that a host does, at any time that it likes.
pub type Call = poll(MonotonicTime, Bool) | send(MonotonicTime, List<(u64, List<Fragment>)>)

fn perform(edit driver: Driver, call: Call, edit notices: List<Notice>) {
  claim notices.size >= old notices.size
  claim if (old driver).totals().waiting > 0 and notices.size == old notices.size {
    driver.totals().waiting > 0 and driver.deadline == (old driver).deadline
  }

  match call {
    :poll(now, has_interrupted) => driver.poll(now, edit notices, has_interrupted)
    :send(now, packets) => without_waiting(no_wait => driver.send(now, no_wait, add => {
      for (tag, fragments) in packets {
        _ = add(tag, fragments) catch _ {}
      }
    }))
  }
}

// Returns the tags that a sender was told were accepted. Its driver owes notices for just those, on
// top of what it owed, and the whole batch costs at most one notification and no reset.
pub fn batch_is_owed(
  edit driver: Driver,
  now: MonotonicTime,
  packets: [(u64, List<Fragment>)],
) -> List<u64> uses card.Card {
  claim driver.owed() == (old driver).owed() + result
  claim card.Card.notify.calls.size <= 1
  claim card.Card.reset never called

  var accepted = List<u64>()
  without_waiting(no_wait => driver.send(now, no_wait, add => {
    for (tag, fragments) in packets {
      answer = add(tag, fragments) catch _ { continue }
      if answer is :accepted { accepted.push(tag) }
    }
  }))

  accepted
}

// Whatever the card answers and the host does meanwhile, the oldest packet has had its notice once
// the host has polled at the deadline that it first saw.
pub fn hang_ends(
  edit driver: Driver,
  calls: [Call],
  has_interrupted: Bool,
  edit notices: List<Notice>,
) uses card.Card {
  claim if (old driver).totals().waiting > 0 { notices.size > old notices.size }

  deadline = driver.deadline
  for call in calls {
    // A notice is never taken back, and until the first one the deadline stands.
    invariant notices.size >= old notices.size
    invariant if (old driver).totals().waiting > 0 and notices.size == old notices.size {
      driver.totals().waiting > 0 and driver.deadline == deadline
    }

    perform(edit driver, call, edit notices)
  }

  driver.poll(deadline, edit notices, has_interrupted)
}

// Whatever else the host does meanwhile, a card that owes an interrupt and never raises one has
// been reset once the host has polled at the time that it was due, or later.
pub fn silence_ends(
  edit driver: Driver,
  calls: [Call],
  now: MonotonicTime,
  edit notices: List<Notice>,
) uses card.Card {
  spec is_lost = (old driver).is_interrupt_overdue(now)
    and every call in calls { call is not :poll(_, true) }

  claim if is_lost { card.Card.reset.calls.size > 0 }

  for call in calls {
    invariant if is_lost {
      card.Card.reset.calls.size > 0 or driver.is_interrupt_overdue(now)
    }

    perform(edit driver, call, edit notices)
  }

  driver.poll(now, edit notices, has_interrupted: false)
}

// Whatever the card answers and the host does, the driver doesn't panic from its start to its stop,
// short of 2^63 bytes. On the driver's own methods, this claim would also be about each provider of
// Card and each closure that's passed to `send`, and the simulated card panics on purpose.
pub fn runs_without_panic(
  now: MonotonicTime,
  buffers: Buffers,
  options: Options,
  calls: [Call],
  edit notices: List<Notice>,
) uses card.Card {
  claim terminates
  claim never panics except [account.totals_are_full]

  var driver = Driver(now, buffers, options)
  for call in calls { perform(edit driver, call, edit notices) }
  driver.stop(edit notices)
}

// Something that a host with lines does. Each packet comes with its line and its tag.
pub type LineCall =
  | poll(MonotonicTime, Bool)
  | send(MonotonicTime, List<(Int, u64, List<Fragment>)>)
  | withdraw(u64, u64)

fn perform_on_lines(edit driver: LineDriver, call: LineCall, edit notices: List<Notice>) {
  match call {
    :poll(now, has_interrupted) => driver.poll(now, edit notices, has_interrupted)
    :send(now, packets) => without_waiting(no_wait => driver.send(now, no_wait, post => {
      for (line, tag, fragments) in packets {
        _ = post(line, tag, fragments) catch _ {}
      }
    }))
    :withdraw(first, last) => driver.withdraw(first, last, edit notices)
  }
}

// Returns the tags that a sender was told were accepted. Its driver owes new notices for just
// those, and the whole batch costs at most one notification and no reset.
pub fn posts_are_owed(
  edit driver: LineDriver,
  now: MonotonicTime,
  packets: [(Int, u64, List<Fragment>)],
) -> List<u64> uses card.Card {
  claim every tag: u64 {
    driver.owes(tag) == (old driver).owes(tag) + result.count_of(tag)
  }

  claim card.Card.notify.calls.size <= 1
  claim card.Card.reset never called

  var accepted = List<u64>()
  without_waiting(no_wait => driver.send(now, no_wait, post => {
    for (line, tag, fragments) in packets {
      answer = post(line, tag, fragments) catch _ { continue }
      if answer is :accepted { accepted.push(tag) }
    }
  }))

  accepted
}

// A driver with lines doesn't panic either.
pub fn lines_run_without_panic(
  now: MonotonicTime,
  buffers: Buffers,
  lines: [Line],
  options: Options,
  calls: [LineCall],
  edit notices: List<Notice>,
) uses card.Card {
  require 1 <= lines.size <= 8
  claim terminates
  claim never panics except [account.totals_are_full]

  var driver = LineDriver(now, buffers, lines, options)
  for call in calls { perform_on_lines(edit driver, call, edit notices) }
  driver.stop(edit notices)
}
