// Puts a packet's pieces where the card can find them, in a chain of descriptors or in a buffer.

import ./card { Card, Descriptor, RingSize, max_chain_size }
import ./packet { Fragment, pieces_of, size_of }

// Writes a descriptor for each fragment that isn't empty, starting with descriptor number `first`.
internal fn write_chain(fragments: [Fragment], pieces: Int, first: Int, ring_size: RingSize) {
  proved require pieces == pieces_of(fragments) and first >= 0
  claim Card.write.calls.size == pieces
  claim before Card.write(slot, descriptor) {
    Card.write.calls.size < pieces
      and slot == (first + Card.write.calls.size) % ring_size
      and descriptor.is_last == (Card.write.calls.size + 1 == pieces)
      and is_piece(fragments, Card.write.calls.size, descriptor.address, descriptor.size)
  }

  var count = 0
  for at, Fragment { address, size } in fragments {
    invariant count == pieces_of(fragments[..at]) and count == Card.write.calls.size

    proof finds_piece(fragments, at)
    if size == 0 { continue }
    descriptor = Descriptor { address, size: u16(size), is_last: count + 1 == pieces }
    Card.write((first + count) & (ring_size - 1), descriptor)
    count += 1
  }
}

// Copies a packet's pieces to a buffer, end to end.
internal fn flatten(fragments: [Fragment], buffer: u64) {
  claim Card.copy_memory.calls.size == pieces_of(fragments)
  claim before Card.copy_memory(from, target, bytes) {
    is_piece(fragments, Card.copy_memory.calls.size, from, bytes)
      and target == buffer + offset_of(fragments, Card.copy_memory.calls.size)
      and buffer <= target
      and target + bytes <= buffer + size_of(fragments)
  }

  var to = buffer
  for at, Fragment { address, size } in fragments {
    invariant Card.copy_memory.calls.size == pieces_of(fragments[..at])
    invariant to == buffer + size_of(fragments[..at])

    proof finds_piece(fragments, at)
    if size == 0 { continue }
    Card.copy_memory(address, to, u16(size))
    to += size
  }
}

// How many descriptors a packet takes, which is one if it has to be flattened.
internal spec fn chain_size(fragments: [Fragment]) -> Int {
  if pieces_of(fragments) > max_chain_size { 1 } else { pieces_of(fragments) }
}

// Whether a descriptor or a copy names the bytes of the nth fragment that isn't empty.
internal spec fn is_piece(fragments: [Fragment], n: Int, address: u64, size: u16) -> Bool {
  pieces = fragments.filter(fragment => fragment.size > 0)
  0 <= n < pieces.size and pieces[n].address == address and pieces[n].size == size
}

// How many of the packet's bytes come before that piece.
internal spec fn offset_of(fragments: [Fragment], n: Int) -> Int {
  pieces = fragments.filter(fragment => fragment.size > 0)
  size_of(pieces[..n.clamp(0, pieces.size)])
}

// Skipping the empty fragments one at a time finds the same pieces as leaving them all out at once.
proof fn finds_piece(fragments: [Fragment], at: Int) {
  require 0 <= at < fragments.size

  spec pieces = fragments.filter(fragment => fragment.size > 0)
  spec n = pieces_of(fragments[..at])
  claim if fragments[at].size > 0 { n < pieces.size and pieces[n] == fragments[at] }
  claim offset_of(fragments, n) == size_of(fragments[..at])
}
