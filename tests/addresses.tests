import ../shortq { Fragment }
import ./rig { Rig }

fn piece(address: u64, size: u32) -> Fragment { Fragment { address, size } }

// Pieces of 10 bytes, end to end from address 0.
fn tens(count: Size) -> List<Fragment> { List.filled_by(count, at => piece(u64(10 * at), 10)) }

test "a packet in the driver's buffers doesn't go out with another packet's bytes" {
  var rig = Rig.roomy()
  rig.card.memory[65_536..65_626].fill(1)
  rig.card.memory[..90].fill(2)
  _ = rig.send([[piece(65_536, 90)]]) catch _ {}
  expect rig.send([tens(9)]) == [:accepted]
  rig.drain()
  expect rig.card.captured == [List.filled(90, u8(2))]
  expect rig.outcomes() == [:sent]
}

// A piece near where a buffer starts or ends.
type Edge = Int where 0 <= it <= 2
type Offset = Int where -12 <= it <= 4
type PieceSize = u32 where it <= 12
type Stray = (Edge, Offset, PieceSize)

test "wherever a packet lies, it fails or goes out with its own bytes" (
  offers: List<(Stray, Bool)>,
) {
  var rig = Rig.roomy(), expected = List<List<u8>>()
  memory = copy rig.card.memory
  for ((edge, offset, size), is_scattered) in offers {
    fragments =
      tens(if is_scattered { 9 } else { 1 }) + [piece(u64(65_536 + 9216 * edge + offset), size)]

    answers = rig.send([fragments]) catch _ { continue }
    if answers == [:accepted] {
      expected.push(fragments.flat_map(one => copy memory[Int(one.address)..][..Int(one.size)]))
    }
  }

  rig.drain()
  expect rig.card.captured == expected
}
