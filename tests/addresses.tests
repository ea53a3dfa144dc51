import ../card { Card }
import ../shortq { Fragment, Options, Totals }
import ./polling { Polling }
import ./rig { Rig }

fn piece(address: u64, size: u32) -> Fragment { Fragment { address, size } }

// Pieces of 10 bytes, end to end from address 0.
fn tens(count: Size) -> List<Fragment> { List.filled_by(count, at => piece(u64(10 * at), 10)) }

test "a packet in the driver's buffers doesn't go out with another packet's bytes" {
  var rig = Rig.roomy()
  rig.card.memory[65_536..65_626].fill(1)
  rig.card.memory[..90].fill(2)
  expect rig.send([[piece(65_536, 90)]]) fails :bad_address
  expect rig.send([tens(9)]) == [:accepted]
  rig.drain()
  expect rig.card.captured == [List.filled(90, u8(2))]
  expect rig.outcomes() == [:sent]
}

test "a packet may touch the buffers on either side, and have no byte in them" {
  var rig = Rig.roomy()
  expect rig.send([[piece(65_436, 100)], [piece(83_968, 100)]]) == [:accepted, :accepted]
  for inside in [piece(65_437, 100), piece(65_536, 90), piece(83_967, 1)] {
    expect rig.send([[inside]]) fails :bad_address
  }

  expect rig.driver.totals() == Totals { accepted: 200, waiting: 200 }
}

test "an empty fragment's address doesn't matter" {
  var rig = Rig.roomy()
  expect rig.send([[piece(0, 60), piece(each(70_000, u64.max_value()), 0)]]) == [:accepted]
  rig.drain()
  descriptors = with Card = edit rig.card { Card.status().done }
  expect descriptors == 1
}

test "a bad address in any piece leaves the card untouched, flattened or not" {
  var rig = Rig.roomy(), fragments = tens(each(7, 8))
  fragments.insert(each(0..=fragments.size), piece(70_000, 10))
  untouched = copy rig.card
  expect rig.send([fragments]) fails :bad_address
  expect rig.card == untouched
}

test "a packet's size is checked before its addresses" {
  var rig = Rig.roomy()
  expect rig.send([[piece(65_536, 10), piece(0, 9207)]]) fails :too_large
  expect rig.send([[piece(70_000, 0)]]) fails :empty
}

test "a bad address fails even while the link is down" {
  var rig = Rig.roomy()
  rig.card.change_link(none)
  expect rig.step() == :link_change
  expect rig.send([[piece(65_536, 90)]]) fails :bad_address
}

test "a bad address fails at the limit too, and teaches it nothing" {
  var rig = Rig.roomy(Options {})
  expect rig.send([[piece(0, 1500)]]) == [:accepted]
  expect rig.send([[piece(65_536, 90)]]) fails :bad_address
  rig.drain()
  expect rig.outcomes() == [:sent] and rig.driver.limit() == 1
}

// A piece near where a buffer starts or ends.
type Edge = Int where 0 <= it <= 2
type Offset = Int where -12 <= it <= 4
type PieceSize = u32 where it <= 12
type Stray = (Edge, Offset, PieceSize)

test "wherever a packet lies, it fails or goes out with its own bytes" (
  offers: List<(Stray, Bool)>,
) {
  var rig = Rig.roomy(), expected = List<List<u8>>()
  memory = copy rig.card.memory
  for ((edge, offset, size), is_scattered) in offers {
    fragments =
      tens(if is_scattered { 9 } else { 1 }) + [piece(u64(65_536 + 9216 * edge + offset), size)]

    answers = rig.send([fragments]) catch :bad_address { continue }
    if answers == [:accepted] {
      expected.push(fragments.flat_map(one => copy memory[Int(one.address)..][..Int(one.size)]))
    }
  }

  rig.drain()
  expect rig.card.captured == expected
}
