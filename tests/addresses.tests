import ../shortq { Fragment }
import ./rig { Rig }

fn piece(address: u64, size: u32) -> Fragment { Fragment { address, size } }

// Pieces of 10 bytes, end to end from address 0.
fn tens(count: Size) -> List<Fragment> { List.filled_by(count, at => piece(u64(10 * at), 10)) }

test "a packet in the driver's buffers doesn't go out with another packet's bytes" {
  var rig = Rig.roomy()
  rig.card.memory[65_536..65_626].fill(1)
  rig.card.memory[..90].fill(2)
  _ = rig.send([[piece(65_536, 90)]]) catch _ {}
  expect rig.send([tens(9)]) == [:accepted]
  rig.drain()
  expect rig.card.captured == [List.filled(90, u8(2))]
  expect rig.outcomes() == [:sent]
}
