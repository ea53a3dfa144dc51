// A simulated card, with its wire, its clock and the memory that it reads.
//
// It panics if a driver breaks one of the card's rules. It reads a packet's memory at the last
// moment, so memory that's reused too early shows up as a wrong packet on the wire.

pub module

import ./card {
  Card, Descriptor, Progress, Restart, RingSize, Speed, max_chain_size, max_packet_size,
}

pub type Delay = Duration where 0s <= it <= 1h

pub data Hardware {
  // The link starts at this speed, or down if it's none.
  speed: Speed? = 1000,
  memory_size: Size = 1 << 20,

  // How long a notification takes to reach the card.
  notify_delay: Delay = 2us,

  // How long the card holds an interrupt back, so that one covers several packets.
  interrupt_delay: Delay = 50us,

  // Whether to keep a copy of each packet that's sent.
  is_capturing: Bool = false,
}

// Each of these lasts until the card is reset.
pub type Fault = stuck_transmitter | lost_notifications | lost_interrupts | wrong_count(u16)

// A time in femtoseconds, since each packet's time is rounded up, and a byte takes only 80
// picoseconds on the fastest link. An Int couldn't hold a long Duration.
type Ticks = i128
const ticks_per_micro = 1_000_000_000

// A packet that the card has been told about.
type Chain { descriptors: Int, size: Int, ready_at: Ticks }

pub type SimulatedCard {
  // An address is a position in this list.
  pub memory: List<u8>,
  pub readonly captured: List<List<u8>> = [],
  pub readonly sent_bytes: Int = 0,
  pub readonly notifications: Int = 0,

  hardware: Hardware,
  fault: Fault? = none,
  has_link_changed: Bool = false,
  ring: List<Descriptor?> = [],
  chains: Deque<Chain> = Deque(),
  announced: Int = 0,
  done: Int = 0,
  ran_dry_at: u16? = none,

  clock: Ticks = 0,
  wire_free_at: Ticks = 0,
  interrupt_at: Ticks? = none,
}

pub fn SimulatedCard.new(hardware: Hardware = Hardware {}) -> SimulatedCard {
  SimulatedCard { memory: List.filled(hardware.memory_size, u8(0)), hardware }
}

// Like any MonotonicTime, this stops at the distant future.
pub fn SimulatedCard.now(self) -> MonotonicTime {
  MonotonicTime.distant_past() + Int(min(@clock / ticks_per_micro, Int.max_value())) * 1us
}

// Breaks the card, unless it's broken already.
pub fn SimulatedCard.inject(edit self, fault: Fault) {
  if @fault is none { @fault = fault }
}

// Moves the link to another speed, or takes it down.
pub fn SimulatedCard.change_link(edit self, speed: Speed?) {
  @hardware.speed = speed
  @has_link_changed = true
  if @fault is not :lost_interrupts { @interrupt_at = @clock }
}

// Lets time pass until the card interrupts, or for `longest` if it doesn't. Returns whether it did.
pub fn SimulatedCard.wait(edit self, longest: Duration) -> Bool {
  require longest >= 0s

  give_up_at = @clock + ticks(longest)
  while @next_finish() is some(finish)
      and finish <= min(give_up_at, @interrupt_at else give_up_at) {
    decreases @chains.size

    @finish_packet(finish)
  }

  if @interrupt_at is some(time) and time <= give_up_at {
    @clock = time
    @interrupt_at = none
    return true
  }

  @clock = give_up_at
  false
}

// When the oldest packet will have left the wire.
fn SimulatedCard.next_finish(self) -> Ticks? {
  if @fault is :stuck_transmitter or @has_link_changed { return none }
  chain = try @chains.first()
  on_wire = (chain.size * 8 * ticks_per_micro).ceil_div(try @hardware.speed)
  max(@wire_free_at, chain.ready_at) + on_wire
}

fn SimulatedCard.finish_packet(edit self, time: Ticks) {
  claim @chains.size < old @chains.size

  chain = @chains.pop_front() else panic("only a packet that's queued can finish")
  var packet = List<u8>()
  for position in @done..@done + chain.descriptors {
    piece = @ring[position % @ring.size].take() else panic("an announced slot is never empty")
    start = Int(piece.address)
    if @hardware.is_capturing { packet.extend(@memory[start..start + piece.size]) }
  }

  if @hardware.is_capturing { @captured.push(packet) }
  @done += chain.descriptors
  @sent_bytes += chain.size
  @wire_free_at = time
  if not (@chains.first() is some(next) and next.ready_at <= time) { @ran_dry_at = u16.wrap(@done) }
  if @interrupt_at is none and @fault is not :lost_interrupts {
    @interrupt_at = time + ticks(@hardware.interrupt_delay)
  }
}

fn SimulatedCard.reported_count(self) -> u16 {
  if @fault is :wrong_count(count) { count } else { u16.wrap(@done) }
}

fn ticks(duration: Duration) -> Ticks { i128(duration.micros()) * ticks_per_micro }

pub SimulatedCard is Card {
  fn reset(edit self, ring_size: RingSize) -> Restart {
    done = @reported_count()
    @fault = none
    @has_link_changed = false
    @ring = List.filled(ring_size, none)
    @chains.clear()
    @announced = 0
    @done = 0
    @ran_dry_at = none
    Restart { done, speed: @hardware.speed }
  }

  fn write(edit self, slot: Size, descriptor: Descriptor) {
    if @ring[slot] is not none { panic("a descriptor was overwritten before it was sent") }
    if descriptor.size == 0 { panic("a descriptor is empty") }
    if i128(descriptor.address) + descriptor.size > @memory.size {
      panic("a descriptor points outside memory")
    }

    @ring[slot] = descriptor
  }

  fn copy_memory(edit self, from: u64, to: u64, size: u16) {
    @memory.copy_items(Int(from), Int(to), size)
  }

  fn notify(edit self, written: u16) {
    @notifications += 1
    if @fault is :lost_notifications { return }

    added = Int(written -% u16.wrap(@announced))
    if @announced + added - @done > @ring.size { panic("the ring has overflowed") }

    ready_at = @clock + ticks(@hardware.notify_delay)
    var descriptors = 0, size = 0
    for position in @announced..@announced + added {
      piece = @ring[position % @ring.size] else panic("the card was shown an unwritten slot")
      descriptors += 1
      size += piece.size
      if descriptors > max_chain_size or size > max_packet_size { panic("a chain is too long") }
      if piece.is_last {
        @chains.push_back(Chain { descriptors, size, ready_at })
        (descriptors, size) = (0, 0)
      }
    }

    if descriptors > 0 { panic("the card was shown part of a chain") }
    @announced += added
  }

  fn status(edit self) -> Progress {
    Progress {
      done: @reported_count(),
      ran_dry_at: @ran_dry_at.take(),
      has_link_changed: @has_link_changed,
    }
  }
}
