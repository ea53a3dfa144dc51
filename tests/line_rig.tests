// A driver with lines and its simulated card, with the notices that it has given so far.

import ../card { Card }
import ../shortq {
  Buffers, Cause, Fragment, Line, LineDriver, Notice, Options, Outcome, Posting, Totals,
  without_waiting,
}
import ../simulated { Hardware, SimulatedCard }
import ./polling { HostKind, Polling }
import ./rig { capturing, contents, fixed_at, packet, patterned_card }

pub data LineRig {
  card: SimulatedCard,
  driver: LineDriver,
  notices: List<Notice> = [],
  host_kind: HostKind = :says,
}

pub data Post { line: Int, tag: u64, fragments: List<Fragment> }

pub const smallest = Line { capacity: 9216 }
pub const brief = Line { ..smallest, longest_wait: 5ms }
pub const roomy = Hardware { ..capturing, memory_size: 1 << 17 }
pub const unplugged = Hardware { ..roomy, speed: none }
pub const expired = Outcome.failed(:expired)

// The buffers start at 65,536, so two of them end at 83,967.
pub fn LineRig.new(
  lines: [Line] = [smallest, smallest],
  options: Options = fixed_at(3000),
  hardware: Hardware = roomy,
  buffer_count: u16 = 2,
) -> LineRig {
  var card = patterned_card(hardware)
  now = card.now()
  buffers = Buffers { address: 65_536, count: buffer_count }
  driver = with Card = edit card { LineDriver(now, buffers, lines, options) }
  LineRig { card, driver }
}

// A packet with pieces of these sizes, whose bytes depend on its tag.
pub fn Post.new(line: Int, tag: Int, sizes: [Int] = [1500]) -> Post {
  Post { line, tag: u64(tag), fragments: packet(sizes, start: tag * 13 % 20_000) }
}

// Packets of 1,500 bytes for one line, with the tags from `first` to `last`.
pub fn posts(line: Int, first: Int, last: Int) -> List<Post> {
  List.filled_by(last - first + 1, at => Post(line, first + at))
}

// Posts some packets in one batch.
pub fn LineRig.send(edit self, batch: [Post]) -> ignorable List<Posting> {
  @send_at(@card.now(), batch)
}

pub fn LineRig.send_at(edit self, now: MonotonicTime, batch: [Post]) -> ignorable List<Posting> {
  var answers = List<Posting>()
  with Card = edit @card {
    without_waiting(no_wait => @driver.send(now, no_wait, post => {
      for Post { line, tag, fragments } in batch { answers.push(post(line, tag, fragments)) }
    }))
  }

  answers
}

pub LineRig is Polling {
  fn now(self) -> MonotonicTime { @card.now() }
  fn poll_by(self) -> MonotonicTime { @driver.deadline() }
  fn wait(edit self, longest: Duration) -> Bool { @card.wait(longest) }

  fn poll(edit self, has_interrupted: Bool) -> ignorable Cause? {
    now = @card.now()
    with Card = edit @card {
      match @host_kind {
        :says => @driver.poll(now, edit @notices, has_interrupted)
        :does_not_say => @driver.poll(now, edit @notices)
      }
    }
  }
}

pub fn LineRig.withdraw(edit self, first: u64, last: u64) -> Int {
  with Card = edit @card { @driver.withdraw(first, last, edit @notices) }
}

// Returns the last totals, and the tag and the outcome of each notice that there has been.
pub fn LineRig.stop(take self) -> (Totals, List<(u64, Outcome)>) {
  var card = take @card, notices = take @notices
  totals = with Card = edit card { (take @driver).stop(edit notices) }
  (totals, notices.map(notice => (notice.tag, notice.outcome)))
}

// The tag and the outcome of each notice.
pub fn LineRig.told(self) -> List<(u64, Outcome)> {
  @notices.map(notice => (notice.tag, notice.outcome))
}

pub fn ended(tags: [u64], outcome: Outcome) -> List<(u64, Outcome)> {
  tags.map(tag => (tag, outcome))
}

// What a wire carries if it sends the batch's packets that have these tags, in this order.
pub fn wire_of(batch: [Post], tags: [u64]) -> List<List<u8>> {
  tags.map(tag => {
    post = batch.first_where(post => post.tag == tag) else panic("the batch has that tag")
    contents(post.fragments)
  })
}
