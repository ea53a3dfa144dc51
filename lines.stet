// The packets that are held for the card, in lines from the most urgent to the least.

import ./card { Card, max_packet_size }
import ./queue { BadPacket, Cause, Fragment, Notice, Outcome, Queue, Totals, totals_are_full }

pub const max_lines = 8

// How a host sets up one line.
pub data Line {
  // How many bytes it may hold. An empty line has room for any packet.
  capacity: Int,

  // A poll fails each packet that has been held for this long.
  longest_wait: Duration? = none,
} where capacity >= max_packet_size and (longest_wait is not some(wait) or wait > 0s)

pub type BadLine = no_such_line

BadLine is Shown {
  fn text(self) -> Text { "the driver has no line with that number" }
}

// A packet that isn't accepted stays with its sender.
pub type Posting = accepted | line_full

// Counts of one line's bytes since the driver started.
pub data LineTotals {
  accepted: Int = 0,
  completed: Int = 0,
  failed: Int = 0,
  waiting: Int = 0,

  // How many of the waiting bytes haven't been handed to the card.
  held: Int = 0,
}

type Held { tag: u64, size: u16, fragments: List<Fragment>, posted_at: MonotonicTime }

type WaitingLine {
  setup: Line,
  held: Deque<Held> = Deque(),
  totals: LineTotals = LineTotals {},

  // A host may give a batch an earlier time than the one before, as when two threads read the clock
  // and then take a lock. Since the line was last empty, no batch's time was after `latest`, or
  // more than `disorder` before an earlier batch's.
  latest: MonotonicTime = MonotonicTime.distant_past(),
  disorder: Duration = 0s,
}

// A packet that the card has, whose notice will count toward this line.
type Handed { line: u8, size: u16 }

internal unique type Lines {
  lines: List<WaitingLine>,

  // In the queue's order.
  handed: Deque<Handed> = Deque(),

  // The bytes that all the lines have accepted. No other count can overflow before this does.
  accepted: Int = 0,
}

internal fn Lines.new(setups: [Line]) -> Lines {
  Lines { lines: setups.map(setup => WaitingLine { setup }) }
}

internal fn Lines.totals_of(self, number: Int) -> LineTotals fails BadLine {
  line = @lines.get(number) else fail :no_such_line
  line.totals
}

internal fn Lines.totals(self) -> Totals {
  Totals {
    accepted: @accepted,
    completed: @lines.sum(line => line.totals.completed),
    failed: @lines.sum(line => line.totals.failed),
    waiting: @lines.sum(line => line.totals.waiting),
  }
}

// Answers a sender's post of a packet.
internal fn Lines.post(
  edit self,
  edit queue: Queue,
  now: MonotonicTime,
  number: Int,
  tag: u64,
  fragments: [Fragment],
) -> Posting fails BadLine | BadPacket {
  edit line = @lines.get(number) else fail BadLine.no_such_line
  size = queue.checked_size(fragments)
  if size > line.setup.capacity - line.totals.held { return :line_full }

  @accepted = @accepted.checked_add(size) else totals_are_full()

  // Without the empty fragments, a line's capacity bounds its memory too.
  pieces = fragments.filter(fragment => fragment.size > 0)
  line.hold(Held { tag, size, fragments: pieces, posted_at: now })
  @feed(edit queue)
  :accepted
}

fn WaitingLine.hold(edit self, take packet: Held) {
  if @held.is_empty() { (@latest, @disorder) = (packet.posted_at, 0s) }
  @latest = max(@latest, packet.posted_at)
  @disorder = max(@disorder, @latest - packet.posted_at)

  @totals.accepted += packet.size
  @totals.waiting += packet.size
  @totals.held += packet.size
  @held.push_back(packet)
}

// Hands over packets in their turn, until none is held or one is refused. It doesn't notify the
// card.
internal fn Lines.feed(edit self, edit queue: Queue) {
  while @turn() is some(number) {
    if not @hand_over(edit queue, number) { return }
  }
}

// The most urgent line that holds any packets.
fn Lines.turn(self) -> Int? { @lines.find_where(line => not line.held.is_empty()) }

// Offers the queue a line's oldest packet, and returns whether it was accepted.
fn Lines.hand_over(edit self, edit queue: Queue, number: Int) -> Bool {
  edit line = @lines[number]
  packet = line.held[0]
  answer = queue.add(packet.tag, packet.fragments) catch _ {
    panic("a packet is checked before it's held")
  }

  if answer is not :accepted { return false }
  @handed.push_back(Handed { line: u8(number), size: packet.size })
  line.totals.held -= packet.size
  line.held.pop_front()
  true
}

// Counts the notices that the queue has just given, each toward the line that its packet came from.
internal fn Lines.settle(edit self, notices: [Notice]) {
  for notice in notices {
    Handed { line, size } = @handed.pop_front() else panic("the queue only has what it was fed")
    @lines[line].totals.settle(size, notice.outcome)
  }
}

fn LineTotals.settle(edit self, size: u16, outcome: Outcome) {
  @waiting -= size
  match outcome {
    :sent => @completed += size
    :failed(_) => @failed += size
  }
}

// Fails each packet that has been held for its line's longest wait, by line and oldest first.
internal fn Lines.expire(edit self, now: MonotonicTime, edit notices: List<Notice>) {
  for edit line in @lines { line.expire(now, edit notices) }
}

fn WaitingLine.expire(edit self, now: MonotonicTime, edit notices: List<Notice>) {
  wait = @setup.longest_wait else return

  // This only looks as far as a packet could have expired. While times are in order, that's up to
  // the first that hasn't.
  var spared = List<Held>()
  while @held.first() is some(first) and now - first.posted_at >= wait - @disorder {
    packet = @held.remove(0)
    if now - packet.posted_at >= wait {
      @totals.fail_held(packet, :expired, edit notices)
    } else {
      spared.push(packet)
    }
  }

  while spared.pop() is some(packet) { @held.push_front(packet) }
}

// Fails every held packet, by line and oldest first.
internal fn Lines.stop(edit self, edit notices: List<Notice>) {
  for edit line in @lines { line.stop(edit notices) }
}

fn WaitingLine.stop(edit self, edit notices: List<Notice>) {
  while @held.pop_front() is some(packet) { @totals.fail_held(packet, :stopped, edit notices) }
}

// Tells the sender of a packet that has left its line without reaching the card.
fn LineTotals.fail_held(edit self, packet: Held, cause: Cause, edit notices: List<Notice>) {
  @held -= packet.size
  @settle(packet.size, :failed(cause))
  notices.push(Notice { tag: packet.tag, size: packet.size, outcome: :failed(cause) })
}
