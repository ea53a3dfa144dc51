import sim
import tasks

// At a gigabit a second, 125 bytes take a microsecond.
fn started_card() -> SimulatedCard {
  var card = SimulatedCard(Hardware { memory_size: 2000, is_capturing: true })
  _ = card.reset(8)
  card
}

fn piece(address: u64, size: u16, is_last: Bool = true) -> Descriptor {
  Descriptor { address, size, is_last }
}

fn announce(edit card: SimulatedCard, descriptors: [Descriptor]) {
  first = card.announced
  with Card = edit card {
    for at, descriptor in descriptors { Card.write((first + at) % 8, descriptor) }
    Card.notify(u16(first + descriptors.size))
  }
}

test "a chain is gathered into one packet" {
  var card = started_card()
  card.memory[..9].copy_from("wire the ")
  announce(edit card, [piece(5, 4, is_last: false), piece(0, 4)])
  expect card.wait(1ms)
  expect card.captured.map(packet => packet.utf8_lossy()) == ["the wire"]
  expect card.status() == Progress { done: 2, ran_dry_at: 2 }
}

test "nothing is sent without a notification" {
  var card = started_card()
  with Card = edit card { Card.write(0, piece(0, 100)) }
  expect not card.wait(1s)
  expect card.sent_bytes == 0
}

test "an interrupt follows the first packet by its delay, and covers those in between" {
  var card = started_card()
  start = card.now()
  announce(edit card, List.filled(8, piece(0, 1250)))
  expect card.wait(1ms)
  expect card.now() - start == 2us + 10us + 50us
  expect card.status() == Progress { done: 6, ran_dry_at: none }
}

test "the wire runs dry if the next packet's notification is still on its way" {
  var card = started_card()
  announce(edit card, [piece(0, 1250)])
  _ = card.wait(11us)
  announce(edit card, [piece(0, 1250)])
  _ = card.wait(5us)
  expect card.status() == Progress { done: 1, ran_dry_at: 1 }
  expect card.status() == Progress { done: 1, ran_dry_at: none }
}

type PacketSize = u16 where 1 <= it <= max_packet_size

test "a busy wire runs within 1% of its speed, and never faster" (speed: Speed, size: PacketSize) {
  var card = SimulatedCard(Hardware { speed, memory_size: max_packet_size, notify_delay: 0s })
  _ = card.reset(8)
  announce(edit card, List.filled(8, piece(0, size)))
  while card.wait(1s) {}

  // A megabit a second is a bit a microsecond.
  carried = ticks(1us) * card.sent_bytes * 8
  possible = card.wire_free_at * speed
  expect card.sent_bytes == 8 * Int(size) and possible * 99 <= carried * 100 <= possible * 100
}

test "an idle card's clock moves on by each wait, however long" (waits: List<(u8, u64)>) {
  var card = started_card()
  for (shift, bits) in waits {
    length = Int(bits >> (1 + shift % 63)) * 1us
    start = card.now()
    expect not card.wait(length)
    expect card.now() == start + length
  }
}

// Whether the card panics when it's given these batches of descriptors, with no time to send any.
fn is_refused(batches: [List<Descriptor>]) -> Bool {
  sim.allow_panics(1)
  tasks.isolated(() => {
    var card = started_card()
    for batch in batches { announce(edit card, batch) }
    false
  }) catch _ {
    true
  }
}

test "the card refuses part of a chain" {
  expect is_refused([[piece(0, 4), piece(4, 4, is_last: false)]])
}

test "the card refuses a write to a slot that it's using" {
  expect is_refused([List.filled(8, piece(0, 4)), [piece(0, 4)]])
}
