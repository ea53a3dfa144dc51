// A driver and its simulated card, with the notices that it has given so far.

import ../card { Card, Speed }
import ../shortq {
  Admission, Buffers, Cause, Driver, Fragment, Learning, Notice, Options, Outcome, without_waiting,
}
import ../simulated { Hardware, SimulatedCard }
import ./polling { HostKind, Polling }

pub data Rig {
  card: SimulatedCard,
  driver: Driver,
  notices: List<Notice> = [],
  next_tag: u64 = 0,
  host_kind: HostKind = :says,
}

// Packets come from the start of memory, and the driver's buffers follow them.
const packet_memory = 1 << 15
pub const buffers = Buffers { address: packet_memory, count: 3 }
pub const capturing = Hardware { memory_size: packet_memory + 3 * 9216, is_capturing: true }

// No two nearby stretches of this look alike, so a wrong address shows on the wire.
const pattern = List.filled_by(packet_memory, at => u8.wrap(at % 251 + at / 251))

pub const plain = Hardware { ..capturing, is_capturing: false }

// For tests that aren't about the limit.
pub const unlimited = Options { learning: Learning { min_bytes: 1 << 30 } }

pub fn patterned_card(hardware: Hardware) -> SimulatedCard {
  var card = SimulatedCard(hardware)
  card.memory[..packet_memory].copy_from(pattern)
  card
}

pub fn Rig.new(
  options: Options = unlimited,
  hardware: Hardware = capturing,
  reserved: Buffers = buffers,
) -> Rig {
  var card = patterned_card(hardware)
  now = card.now()
  driver = with Card = edit card { Driver(now, reserved, options) }
  Rig { card, driver }
}

pub fn fixed_at(bytes: Int) -> Options {
  Options { learning: Learning { min_bytes: bytes, max_bytes: bytes } }
}

// A rig with memory on both sides of its buffers, which are the bytes 65,536 to 83,967.
pub fn Rig.roomy(options: Options = fixed_at(100_000)) -> Rig {
  hardware = Hardware { ..capturing, memory_size: 1 << 17 }
  Rig(options, hardware, Buffers { address: 65_536, count: 2 })
}

// Offers some packets in one batch. Those that are accepted are tagged 0, 1, 2 and so on.
pub fn Rig.send(edit self, packets: [List<Fragment>]) -> List<Admission> {
  var answers = List<Admission>()
  now = @card.now()
  with Card = edit @card {
    without_waiting(no_wait => @driver.send(now, no_wait, add => {
      for packet in packets {
        answer = add(@next_tag, packet)
        if answer is :accepted { @next_tag += 1 }
        answers.push(answer)
      }
    }))
  }

  answers
}

pub Rig is Polling {
  fn now(self) -> MonotonicTime { @card.now() }
  fn poll_by(self) -> MonotonicTime { @driver.deadline }
  fn wait(edit self, longest: Duration) -> Bool { @card.wait(longest) }

  fn poll(edit self, has_interrupted: Bool) -> ignorable Cause? {
    now = @card.now()
    with Card = edit @card {
      match @host_kind {
        :says => @driver.poll(now, edit @notices, has_interrupted)
        :does_not_say => @driver.poll(now, edit @notices)
      }
    }
  }
}

pub fn Rig.outcomes(self) -> List<Outcome> { @notices.map(notice => notice.outcome) }

// Offers packets of one size until one is refused.
pub fn Rig.fill(edit self, size: Int = 1500) {
  fragments = packet([size])
  now = @card.now()
  with Card = edit @card {
    without_waiting(no_wait => @driver.send(now, no_wait, add => {
      while add(@next_tag, fragments) is :accepted { @next_tag += 1 }
    }))
  }
}

// Acts as a sender that always has more, and returns the megabits a second that the wire carried.
pub fn Rig.flood(edit self, length: Duration, size: Int = 1500) -> Int {
  start = @card.now()
  already_sent = @card.sent_bytes
  while @card.now() - start < length {
    @fill(size)
    @notices.clear()
    @step()
  }

  (@card.sent_bytes - already_sent) * 8 / (@card.now() - start).micros()
}

// Sends this many packets as fast as the driver takes them, and returns how long they all took.
pub fn Rig.burst(edit self, count: Int) -> ignorable Duration {
  start = @card.now()
  var left = count
  while left > 0 or @driver.totals().waiting > 0 {
    left -= @send(List.filled(left, packet([1500]))).count(answer => answer is :accepted)
    @step()
  }

  @card.now() - start
}

// What the tests with generated steps draw from.
pub type PieceSize = Int where 0 <= it <= 700
pub type Pieces = List<PieceSize> where it.size <= 12

pub table Link | speed: Speed? {
  down         | none
  slow         | 100
  fast         | 10_000
}

// A packet whose fragments have these sizes, with gaps between them.
pub fn packet(sizes: [Int], start: Int = 0) -> List<Fragment> {
  List.filled_by(sizes.size, at => Fragment {
    address: u64(start + sizes[..at].sum() + 7 * at),
    size: u32(sizes[at]),
  })
}

pub fn contents(fragments: [Fragment]) -> List<u8> {
  fragments.flat_map(piece => copy pattern[Int(piece.address)..Int(piece.address) + piece.size])
}
