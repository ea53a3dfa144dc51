// The invented network card, as its driver sees it.
//
// The card sends packets from a ring of descriptors. Each descriptor points at one piece of a
// packet, and a packet's descriptors make up its chain. The driver and the card each count
// descriptors from the last reset, modulo 2^16, and descriptor n is in slot n % ring_size.
//
// The card counts a packet's descriptors only once the packet has left the wire. One that counts
// them sooner isn't supported, since the driver can't tell when it starves that wire. Its host sees
// a slow wire, a limit that may stay at 1 and early notices, and no poll returns a cause.
//
// The card interrupts soon after it finishes a packet, even if its status has been read meanwhile.
// One interrupt may cover several packets.

pub module

// The card sends jumbo frames of up to this many bytes.
pub const max_packet_size = 9216

// The card gathers a packet from at most this many descriptors.
pub const max_chain_size = 8

// A ring holds at least one longest chain. It's at most half the range of a count, so that a count
// which has gone backward can be told from one that has gone forward.
pub type RingSize = Int where max_chain_size <= it <= 1 << 15 and it.is_power_of_two()

// A link's speed, in megabits a second.
pub type Speed = Int where 1 <= it <= 100_000

pub data Descriptor { address: u64, size: u16, is_last: Bool }

pub data Progress {
  // How many descriptors the card has finished with, which are those whose packets have left the
  // wire.
  done: u16,

  // What `done` was when the wire last went idle for want of a packet, if it has done so since the
  // status was last read.
  ran_dry_at: u16?,

  // When the link goes up or down or changes speed, the card interrupts, and sends nothing more
  // until it's reset.
  has_link_changed: Bool = false,
}

pub data Restart {
  // How many descriptors the card had finished with when it stopped.
  done: u16,

  // This is none while the link is down.
  speed: Speed?,
}

pub port Card {
  // Stops the card and empties its ring, which then has the given number of slots. This works even
  // if the card has hung.
  reset(ring_size: RingSize) -> Restart

  // Fills a slot that the card isn't using. This is cheap, and the card doesn't notice it.
  write(slot: Size, descriptor: Descriptor)

  // Copies bytes within the memory that the card reads, which Stet code can't reach by itself.
  copy_memory(from: u64, to: u64, size: u16)

  // Tells the card how many descriptors have been written, which has to end a chain. This is the
  // costly operation, and the card may read those descriptors and their memory from now on.
  notify(written: u16)

  status() -> Progress
}
