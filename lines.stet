// The packets that are held for the card, in lines from the most urgent to the least.

part removal

import ./account { Cause, Notice, Outcome, Totals, failed_bytes, sent_bytes, tags, totals_are_full }
import ./card { Card, max_packet_size }
import ./packet { BadPacket, Buffers, Fragment, fault_of, measure, size_of }
import ./queue { Queue, no_refusal }

pub const max_lines = 8

// How a host sets up one line.
pub data Line {
  // How many bytes it may hold. An empty line has room for any packet.
  capacity: Int,

  // A poll fails packets from the oldest on, until it meets one that hasn't been held this long.
  longest_wait: Duration? = none,
} where capacity >= max_packet_size and (longest_wait is not some(wait) or wait > 0s)

pub type BadLine = no_such_line

BadLine is Shown {
  fn text(self) -> Text { "the driver has no line with that number" }
}

// A packet that isn't accepted stays with its sender.
pub type Posting = accepted | line_full

// Counts of one line's bytes since the driver started.
pub data LineTotals {
  accepted: Int = 0,
  completed: Int = 0,
  failed: Int = 0,
  waiting: Int = 0,

  // How many of the waiting bytes haven't been handed to the card.
  held: Int = 0,
}

type Held { tag: u64, size: u16, fragments: List<Fragment>, posted_at: MonotonicTime }
  claim @size == size_of(@fragments) and 1 <= @size <= max_packet_size

type WaitingLine { setup: Line, held: Deque<Held> = Deque(), totals: LineTotals = LineTotals {} }
  claim @totals.accepted == @totals.completed + @totals.failed + @totals.waiting
  claim @totals.held == bytes_of(@held.items())
  claim 0 <= @totals.held <= @totals.waiting and @totals.held <= @setup.capacity
  claim 0 <= @totals.completed and 0 <= @totals.failed

spec fn bytes_of(packets: [Held]) -> Int { packets.sum(packet => packet.size) }

// A packet that the card has, whose notice will count toward this line.
type Handed { line: u8, size: u16 }

internal unique type Lines {
  lines: List<WaitingLine>,
  buffers: Buffers,

  // In the queue's order.
  handed: Deque<Handed> = Deque(),

  // The bytes that all the lines have accepted. No other count can overflow before this does.
  accepted: Int = 0,
}
  claim @lines.size <= max_lines
  claim @accepted == @lines.sum(line => line.totals.accepted)
  claim every packet in @handed.items() { packet.line < @lines.size }
  claim every number, line in @lines {
    line.totals.waiting - line.totals.held == bytes_from(@handed.items(), number)
  }

  // A packet is checked before it's held, so the queue won't fail it later.
  claim every line in @lines { line.is_clear_of(@buffers) }
  claim every method { @buffers == old @buffers }

spec fn bytes_from(handed: [Handed], number: Int) -> Int {
  handed.sum(packet => if packet.line == number { Int(packet.size) } else { 0 })
}

internal spec fn Lines.handed_sizes(self) -> [u16] { @handed.items().map(packet => packet.size) }

spec fn Held.is_clear_of(self, buffers: Buffers) -> Bool {
  opaque
  buffers.is_clear_of(@fragments)
}

spec fn WaitingLine.is_clear_of(self, buffers: Buffers) -> Bool {
  every packet in @held.items() { packet.is_clear_of(buffers) }
}

// Whether the queue has just what it was handed, and the buffers that packets were checked against.
internal spec fn Lines.is_feeding(self, queue: Queue) -> Bool {
  @handed_sizes() == queue.sizes() and @buffers == queue.buffers
}

// Whether this line holds a packet, and no more urgent one does.
spec fn Lines.is_turn_of(self, number: Int) -> Bool {
  0 <= number < @lines.size
    and @lines[number].held.size > 0
    and every above in 0..number { @lines[above].held.size == 0 }
}

// Whether nothing is held, or else the card can't take the packet whose turn it is.
internal spec fn Lines.is_held_up_by(self, queue: Queue) -> Bool {
  every number, line in @lines {
    if @is_turn_of(number) { not queue.has_room_for(line.held[0].fragments) }
  }
}

internal spec fn Lines.holds_nothing(self) -> Bool {
  every line in @lines { line.held.size == 0 }
}

spec fn WaitingLine.tags(self) -> [u64] { @held.items().map(packet => packet.tag) }

// The tags of the held packets, by line and oldest first.
spec fn tags_in_turn(lines: [WaitingLine]) -> [u64] { lines.flat_map(line => line.tags()) }

spec fn Lines.completed(self) -> Int { @lines.sum(line => line.totals.completed) }
spec fn Lines.failed(self) -> Int { @lines.sum(line => line.totals.failed) }

// Whether the totals have grown by just the bytes that the new notices report.
spec fn Lines.follows(self, before: Lines, notices: [Notice], earlier: [Notice]) -> Bool {
  @accepted == before.accepted
    and @completed() - before.completed() == sent_bytes(notices) - sent_bytes(earlier)
    and @failed() - before.failed() == failed_bytes(notices) - failed_bytes(earlier)
}

// How many held packets have this tag.
internal spec fn Lines.count_of(self, tag: u64) -> Int {
  @lines.sum(line => line.tags().count_of(tag))
}

// Whether each line has only lost some of its oldest packets, whose bytes are still waiting.
spec fn Lines.has_only_handed_over(self, before: Lines) -> Bool {
  @lines.size == before.lines.size and every number, line in @lines {
    was = before.lines[number]
    line.setup == was.setup
      and line.totals == LineTotals { ..was.totals, held: line.totals.held }
      and line.held.size <= was.held.size
      and identical(line.held.items(), was.held.items()[was.held.size - line.held.size..])
  }
}

internal spec fn Lines.is_new_with(self, setups: [Line]) -> Bool {
  @lines.size == setups.size and every number, line in @lines {
    line.setup == setups[number] and line.totals == LineTotals {}
  }
}

internal fn Lines.new(setups: [Line], buffers: Buffers) -> Lines {
  proved require setups.size <= max_lines
  claim result.is_new_with(setups) and every tag: u64 { result.count_of(tag) == 0 }

  Lines { lines: setups.map(setup => WaitingLine { setup }), buffers }
}

internal fn Lines.totals_of(self, number: Int) -> LineTotals fails BadLine {
  claim if 0 <= number < @lines.size { succeeds and result == @lines[number].totals } else { fails }

  line = @lines.get(number) else fail :no_such_line
  line.totals
}

internal fn Lines.totals(self) -> Totals {
  claim never panics
  claim result.accepted == result.completed + result.failed + result.waiting
  claim result.accepted == @lines.sum(line => line.totals.accepted)
  claim result.completed == @completed() and result.failed == @failed()

  // No sum overflows on the way, since each is at most what those lines have accepted.
  prove every count in 0..=@lines.size {
    some_lines = @lines[..count]
    some_lines.sum(line => line.totals.accepted) <= @accepted
      and 0
        <= some_lines.sum(line => line.totals.completed)
        <= some_lines.sum(line => line.totals.accepted)
      and 0
        <= some_lines.sum(line => line.totals.failed)
        <= some_lines.sum(line => line.totals.accepted)
      and 0
        <= some_lines.sum(line => line.totals.waiting)
        <= some_lines.sum(line => line.totals.accepted)
  }

  Totals {
    accepted: @accepted,
    completed: @lines.sum(line => line.totals.completed),
    failed: @lines.sum(line => line.totals.failed),
    waiting: @lines.sum(line => line.totals.waiting),
  }
}

// Answers a sender's post of a packet.
internal fn Lines.post(
  edit self,
  edit queue: Queue,
  now: MonotonicTime,
  number: Int,
  tag: u64,
  fragments: [Fragment],
) -> Posting fails BadLine | BadPacket {
  proved require @is_feeding(queue) and @is_held_up_by(queue)
  claim @is_feeding(queue) and @is_held_up_by(queue) and queue.speed == old queue.speed
  claim if not (0 <= number < old @lines.size) {
    fails :no_such_line
  } else if fault_of(fragments, old queue.buffers) is some(fault) {
    fails BadPacket(found) and found == fault
  } else {
    was = (old @lines)[number]
    succeeds
      and (result is :line_full) == (was.totals.held + size_of(fragments) > was.setup.capacity)
  }

  claim if fails or result is :line_full {
    identical(self, old self) and identical(queue, old queue)
  }

  // An accepted packet counts toward its own line at once, and is held as the sender gave it.
  claim @lines.size == old @lines.size
  claim every at, was in old @lines {
    added = if succeeds and result is :accepted and at == number { size_of(fragments) } else { 0 }
    @lines[at].setup == was.setup
      and @lines[at].totals.accepted == was.totals.accepted + added
      and @lines[at].totals.waiting == was.totals.waiting + added
      and @lines[at].totals.failed == was.totals.failed
  }

  claim every other: u64 {
    queue.owed().count_of(other) + @count_of(other)
      == (old queue).owed().count_of(other)
        + (old self).count_of(other)
        + Int(succeeds and result is :accepted and other == tag)
  }

  claim before WaitingLine.hold(_, packet) {
    packet.tag == tag
      and packet.posted_at == now
      and packet.fragments == fragments.filter(fragment => fragment.size > 0)
  }

  prove every line in @lines { line.totals.accepted <= @accepted }
  edit line = @lines.get(number) else fail BadLine.no_such_line
  size = u16(measure(fragments, @buffers).size)
  if size > line.setup.capacity - line.totals.held { return :line_full }

  @accepted = @accepted.checked_add(size) else totals_are_full()

  // Without the empty fragments, a line's capacity bounds its memory too.
  pieces = fragments.filter(fragment => fragment.size > 0)
  line.hold(Held { tag, size, fragments: pieces, posted_at: now })

  // The packet is counted here, and feeding only moves it.
  prove every other: u64 {
    @count_of(other) == (old self).count_of(other) + Int(other == tag)
  }

  @feed(edit queue)
  :accepted
}

fn WaitingLine.hold(edit self, take packet: Held) {
  proved require @totals.held + packet.size <= @setup.capacity
  proved require @totals.accepted + packet.size <= Int.max_value()
  claim identical(@held.items(), old @held.items() + [old packet])

  @totals.accepted += packet.size
  @totals.waiting += packet.size
  @totals.held += packet.size
  @held.push_back(packet)
}

// Hands over packets in their turn, until none is held or one is refused. It doesn't notify the
// card.
internal fn Lines.feed(edit self, edit queue: Queue) {
  proved require @is_feeding(queue)
  claim @is_feeding(queue) and queue.speed == old queue.speed
  claim @is_held_up_by(queue) and @has_only_handed_over(old self) and @follows(old self, [], [])
  claim if (old self).is_held_up_by(old queue) { queue.totals == old queue.totals }
  claim if @holds_nothing() { queue.standing_refusal == no_refusal }

  // Packets join the queue in just the order that they were waiting in.
  claim queue.owed() + tags_in_turn(@lines) == (old queue).owed() + tags_in_turn(old @lines)

  // These counts follow from that order. The prover needs them even so, since without them it can't
  // show that a post, a poll or a withdrawal loses no tag.
  claim every tag: u64 {
    @count_of(tag) <= (old self).count_of(tag)
      and queue.owed().count_of(tag) + @count_of(tag)
        == (old queue).owed().count_of(tag) + (old self).count_of(tag)
  } by {
    counts_in_turn(@lines, tag)
    counts_in_turn(old @lines, tag)
  }

  while @turn() is some(number) {
    invariant if (old self).is_held_up_by(old queue) {
      identical(self, old self) and identical(queue, old queue)
    }

    decreases @lines.sum(line => line.held.size)

    if not @hand_over(edit queue, number) { return }
  }

  // Nothing is held, so a packet that the limit refused has gone one way or another.
  queue.forget_refusal()
  prove queue.standing_refusal == no_refusal
}

proof fn counts_in_turn(lines: [WaitingLine], tag: u64) {
  claim tags_in_turn(lines).count_of(tag) == lines.sum(line => line.tags().count_of(tag))
}

// The most urgent line that holds any packets.
fn Lines.turn(self) -> Int? { @lines.find_where(line => not line.held.is_empty()) }

// Offers the queue a line's oldest packet, and returns whether it was accepted.
fn Lines.hand_over(edit self, edit queue: Queue, number: Int) -> Bool {
  proved require @is_feeding(queue) and @is_turn_of(number)
  claim @is_feeding(queue) and queue.speed == old queue.speed

  // This is one direct offer, so it writes the same chain and teaches the limit the same.
  spec oldest = (old @lines)[number].held[0]
  claim Queue.add.calls.size == 1
  claim before Queue.add(found, tag, fragments) {
    identical(found, old queue) and tag == oldest.tag and fragments == oldest.fragments
  }

  claim every Queue.add(left, _, _) returned answer {
    result == (answer is :accepted) and identical(queue, left)
  }

  claim if (old self).is_held_up_by(old queue) { not result }
  claim if result {
    @lines.sum(line => line.held.size) < (old @lines).sum(line => line.held.size)
  } else {
    identical(self, old self) and @is_held_up_by(queue) and not @holds_nothing()
  }

  claim @has_only_handed_over(old self) and @follows(old self, [], [])
  claim queue.owed() + tags_in_turn(@lines) == (old queue).owed() + tags_in_turn(old @lines)

  edit line = @lines[number]
  packet = line.held[0]
  prove packet.is_clear_of(queue.buffers)
  prove fault_of(packet.fragments, queue.buffers) is none
  answer = queue.add(packet.tag, packet.fragments) catch _ {
    panic("a packet is checked before it's held")
  }

  if answer is not :accepted { return false }
  @handed.push_back(Handed { line: u8(number), size: packet.size })
  line.totals.held -= packet.size
  line.held.pop_front()
  proof takes_first_tag(old @lines, @lines, number)
  true
}

// With the lines above it empty, a line's oldest packet is the first of all.
proof fn takes_first_tag(before: [WaitingLine], after: [WaitingLine], number: Int) {
  require 0 <= number < before.size and after.size == before.size
  require before[number].tags().size > 0 and after[number].tags() == before[number].tags()[1..]
  require every at in 0..before.size { at == number or after[at].tags() == before[at].tags() }
  require every above in 0..number { before[above].tags().size == 0 }
  claim tags_in_turn(before) == [before[number].tags()[0]] + tags_in_turn(after)

  prove tags_in_turn(before[..number]).size == 0 and tags_in_turn(after[..number]).size == 0
  prove tags_in_turn(before[number + 1..]) == tags_in_turn(after[number + 1..])
}

// An empty queue has room for any packet, so while the link is up, none is held behind one.
internal proof fn keeps_card_busy(lines: Lines, queue: Queue) {
  require lines.is_feeding(queue) and lines.is_held_up_by(queue)
  claim if lines.totals().waiting > 0 and queue.speed is not none { queue.totals.waiting > 0 }

  if lines.turn() is some(number) {
    prove lines.is_turn_of(number)
  } else if queue.totals.waiting == 0 {
    prove lines.handed.size == 0
    prove every line in lines.lines { line.totals.waiting == 0 }
  }
}

// Counts the notices that the queue has just given, each toward the line that its packet came from.
internal fn Lines.settle(edit self, notices: [Notice]) {
  proved require notices.size <= @handed_sizes().size
  proved require every at, notice in notices { notice.size == @handed_sizes()[at] }
  claim never panics
  claim @follows(old self, notices, [])
  claim @handed_sizes() == (old self).handed_sizes()[notices.size..]
  claim every removal: Removal { @notices_of(removal) == (old self).notices_of(removal) }
  claim every tag: u64 { @count_of(tag) == (old self).count_of(tag) }

  for at, notice in notices {
    invariant @handed.items() == (old @handed.items())[at..]
    invariant @lines.size == old @lines.size and @follows(old self, notices[..at], [])
    invariant every number, line in @lines {
      identical(line.held, (old @lines)[number].held) and line.setup == (old @lines)[number].setup
    }

    Handed { line, size } = @handed.pop_front() else panic("the queue only has what it was fed")
    @lines[line].totals.settle(size, notice.outcome)
  }
}

fn LineTotals.settle(edit self, size: u16, outcome: Outcome) {
  @waiting -= size
  match outcome {
    :sent => @completed += size
    :failed(_) => @failed += size
  }
}
