// This brings the package's public modules together, so that queue.stet's claims about who may use
// the card's ring are checked against all of them. It also has the claims that are about several
// calls. The package's users can't import it.

import ./card
import ./shortq { Driver, Fragment, Notice }
import ./simulated

// Something that a host does, at any time that it likes.
pub type Call = poll(MonotonicTime) | send(MonotonicTime, List<List<Fragment>>)

// Whatever the card answers and the host does meanwhile, the oldest packet has had its notice once
// the host has polled at the deadline that it first saw.
pub fn hang_ends(edit driver: Driver, calls: [Call], edit notices: List<Notice>) uses card.Card {
  claim if (old driver).totals().waiting > 0 { notices.size > old notices.size }

  deadline = driver.deadline
  for call in calls {
    invariant notices.size >= old notices.size
    invariant if (old driver).totals().waiting > 0 and notices.size == old notices.size {
      driver.totals().waiting > 0 and driver.deadline == deadline
    }

    match call {
      :poll(now) => driver.poll(now, edit notices)
      :send(now, packets) => driver.send(now, (edit queue) => {
        for packet in packets {
          _ = queue.add(0, packet) catch _ {}
        }
      })
    }
  }

  driver.poll(deadline, edit notices)
}
