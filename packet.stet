// A sender's packet, and the checks of its size and its addresses.

import ./card { max_packet_size }

// A piece of a packet, in memory that the card can read, outside the driver's buffers. It may be
// empty, and then its address doesn't matter.
pub data Fragment { address: u64, size: u32 }

// Memory that the card can read and only the driver uses, for packets that have to be flattened. It
// has `count` buffers in a row, of max_packet_size bytes each.
pub data Buffers { address: u64, count: u16 }
  where count > 0 and address <= u64.max_value() - u64(count) * max_packet_size

// A packet that can never be sent.
pub type BadPacket = empty | too_large | bad_address

BadPacket is Shown {
  fn text(self) -> Text {
    match self {
      :empty => "the packet is empty"
      :too_large => "the packet has more than {max_packet_size} bytes"
      :bad_address => "the packet has a byte in the driver's buffers, or past the last address"
    }
  }
}

// `pieces` counts the fragments that aren't empty.
internal data Shape { size: Int, pieces: Int }

// Checks a packet, and returns its shape if it could be sent.
internal fn measure(fragments: [Fragment], buffers: Buffers) -> Shape fails BadPacket {
  claim if fault_of(fragments, buffers) is some(fault) { fails fault } else { succeeds }
  claim if succeeds {
    result.size == size_of(fragments) and result.pieces == pieces_of(fragments)
  }

  claim if succeeds { 1 <= result.pieces <= result.size }

  var size = 0, pieces = 0, has_bad_address = false
  for at, fragment in fragments {
    invariant has_bad_address == not buffers.is_clear_of(fragments[..at])

    size += fragment.size
    pieces += Int(fragment.size > 0)
    if size > max_packet_size { fail :too_large }
    if fragment.size > buffers.room_at(fragment.address) { has_bad_address = true }
  }

  if size == 0 { fail :empty }
  if has_bad_address { fail :bad_address }
  Shape { size, pieces }
}

// How many bytes a sender may use from this address, before the buffers or the end of memory.
fn Buffers.room_at(self, address: u64) -> u64 {
  if address < @address { return @address - address }
  if address < @address + u64(@count) * max_packet_size { return 0 }
  u64.max_value() - address + 1
}

internal spec fn size_of(fragments: [Fragment]) -> Int { fragments.sum(fragment => fragment.size) }

internal spec fn pieces_of(fragments: [Fragment]) -> Int {
  fragments.count(fragment => fragment.size > 0)
}

internal spec fn Buffers.start_of(self, buffer: Int) -> Int { @address + buffer * max_packet_size }

// Whether this is a 64-bit address outside the driver's buffers.
internal spec fn Buffers.leaves_to_senders(self, byte: Int) -> Bool {
  byte <= u64.max_value() and not (@address <= byte < @start_of(@count))
}

// Whether each piece lies wholly below the driver's buffers, or between them and the last address.
internal spec fn Buffers.is_clear_of(self, fragments: [Fragment]) -> Bool {
  every fragment in fragments {
    end = fragment.address + fragment.size
    fragment.size == 0
      or end <= @address
      or (fragment.address >= @start_of(@count) and end - 1 <= u64.max_value())
  }
}

// What's wrong with a packet, if anything. Its size comes first.
internal spec fn fault_of(fragments: [Fragment], buffers: Buffers) -> BadPacket? {
  if size_of(fragments) == 0 { return :empty }
  if size_of(fragments) > max_packet_size { return :too_large }
  if buffers.is_clear_of(fragments) { none } else { :bad_address }
}
