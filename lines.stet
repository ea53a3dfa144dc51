// The packets that are held for the card, in lines from the most urgent to the least.

import ./card { Card, max_packet_size }
import ./queue { BadPacket, Fragment, Queue }

pub const max_lines = 8

// How a host sets up one line.
pub data Line {
  // How many bytes it may hold. An empty line has room for any packet.
  capacity: Int,
} where capacity >= max_packet_size

pub type BadLine = no_such_line

BadLine is Shown {
  fn text(self) -> Text { "the driver has no line with that number" }
}

// A packet that isn't accepted stays with its sender.
pub type Posting = accepted | line_full

type Held { tag: u64, size: u16, fragments: List<Fragment> }

type WaitingLine { setup: Line, held: Deque<Held> = Deque(), held_bytes: Int = 0 }

internal unique type Lines { lines: List<WaitingLine> }

internal fn Lines.new(setups: [Line]) -> Lines {
  Lines { lines: setups.map(setup => WaitingLine { setup }) }
}

// Answers a sender's post of a packet.
internal fn Lines.post(
  edit self,
  edit queue: Queue,
  number: Int,
  tag: u64,
  fragments: [Fragment],
) -> Posting fails BadLine | BadPacket {
  edit line = @lines.get(number) else fail BadLine.no_such_line
  size = queue.checked_size(fragments)
  if size > line.setup.capacity - line.held_bytes { return :line_full }

  // Without the empty fragments, a line's capacity bounds its memory too.
  line.held.push_back(Held {
    tag,
    size,
    fragments: fragments.filter(fragment => fragment.size > 0),
  })

  line.held_bytes += size
  @feed(edit queue)
  :accepted
}

// Hands over packets in their turn, until none is held or one is refused. It doesn't notify the
// card.
internal fn Lines.feed(edit self, edit queue: Queue) {
  for edit line in @lines {
    while line.held.first() is some(packet) {
      answer = queue.add(packet.tag, packet.fragments) catch _ {
        panic("a packet is checked before it's held")
      }

      if answer is not :accepted { return }
      line.held_bytes -= packet.size
      line.held.pop_front()
    }
  }
}
