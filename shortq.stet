// A transmit driver for the card in card.stet.

pub module

import ./card { Card, RingSize }
import ./limit
import ./queue

pub type LimitBytes = limit.LimitBytes

pub type Admission = queue.Admission
pub type BadPacket = queue.BadPacket
pub type Buffers = queue.Buffers
pub type Fragment = queue.Fragment
pub type Learning = limit.Learning
pub type Notice = queue.Notice
pub type Queue = queue.Queue
pub type Totals = queue.Totals

pub data Options { ring_size: RingSize = 1024, learning: Learning = Learning {} }

// Drives one card, so every call needs the same provider of Card.
pub unique type Driver { queue: Queue }

// Resets the card, and takes charge of it.
pub fn Driver.new(buffers: Buffers, options: Options = Options {}) -> Driver uses card.Card {
  Driver { queue: Queue(options.ring_size, buffers, options.learning) }
}

pub fn Driver.totals(self) -> Totals { @queue.totals }

// No packet is accepted while this many bytes are waiting.
pub fn Driver.limit(self) -> Int { @queue.limit.bytes }

// Lets `fill` add any number of packets, and then notifies the card once, even if `fill` fails.
// This is the only way to reach the queue, so a sender can't forget to end its batch.
pub fn Driver.send<E>(edit self, fill: nonblocking fn(edit Queue) fails E) fails E uses card.Card {
  fill(edit @queue) catch problem {
    @queue.announce()
    fail problem
  }

  @queue.announce()
}

// Appends a notice for each packet that the card has finished with. Call it on each interrupt.
pub fn Driver.poll(edit self, now: MonotonicTime, edit notices: List<Notice>) uses card.Card {
  @queue.complete(now, Card.status(), edit notices)
}
