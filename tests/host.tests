// A host that polls as README.md says to, and keeps track of what its users would notice.

import ../card { Card }
import ../shortq { Cause, Fragment, Line, Options, without_waiting }
import ../simulated { Hardware }
import ./line_rig { LineRig, smallest }
import ./polling { Polling }

pub const plain_packet = [Fragment { address: 0, size: 1500 }]
const urgent_packet = [Fragment { address: 0, size: 100 }]

// What has happened since `start`.
pub data Measures {
  start: MonotonicTime,
  sent_before: Int,
  most_on_card: Int = 0,
  highest_limit: Int = 0,
  worst_urgent_delay: Duration = 0s,
}

pub data Host {
  rig: LineRig,
  seen: Measures,
  causes: List<Cause> = [],

  // The host also polls whenever the card has been silent for this long.
  timer: Duration? = none,

  // Whether each packet has had its notice. A packet's tag is its place in this list.
  is_told: List<Bool> = [],
  urgent_posted_at: Map<u64, MonotonicTime> = Map(),
}

// Line 0 is for urgent packets, and line 1 for the rest.
pub fn Host.new(
  bulk: Line = Line { capacity: 3_000_000 },
  buffer_count: u16 = 16,
  options: Options = Options {},
  hardware: Hardware = Hardware {},
) -> Host {
  rig = LineRig([smallest, bulk], options, hardware, buffer_count)
  Host { seen: Measures { start: rig.card.now(), sent_before: 0 }, rig }
}

// Forgets what has been seen so far.
pub fn Host.measure(edit self) {
  @seen = Measures { start: @now(), sent_before: @rig.card.sent_bytes }
}

// The bytes that line 1 holds.
pub fn Host.held(self) -> Int { @held_in(1) }

fn Host.held_in(self, line: Int) -> Int {
  @rig.driver.line_totals(line).held catch _ { panic("a host has two lines") }
}

pub fn Host.wire_megabits(self) -> Int {
  (@rig.card.sent_bytes - @seen.sent_before) * 8 / (@now() - @seen.start).micros()
}

// Posts copies of a packet in one batch.
pub fn Host.post(edit self, count: Int, fragments: [Fragment] = plain_packet, line: Int = 1) {
  now = @now()
  with Card = edit @rig.card {
    without_waiting(no_wait => @rig.driver.send(now, no_wait, post => {
      for _ in 0..count {
        expect post(line, u64(@is_told.size), fragments) == :accepted
        @is_told.push(false)
      }
    }))
  }

  @observe()
}

pub fn Host.post_urgent(edit self) {
  @urgent_posted_at[u64(@is_told.size)] = @now()
  @post(1, urgent_packet, line: 0)
}

pub fn Host.withdraw(edit self, first: Int, count: Int) {
  _ = @rig.withdraw(u64(first), u64(first + count - 1))
  @observe()
}

pub Host is Polling {
  fn now(self) -> MonotonicTime { @rig.now() }
  fn poll_by(self) -> MonotonicTime { min(@rig.poll_by(), @now() + (@timer else 1h)) }
  fn wait(edit self, longest: Duration) -> Bool { @rig.wait(longest) }

  fn poll(edit self, has_interrupted: Bool) -> ignorable Cause? {
    cause = @rig.poll(has_interrupted)
    if cause is some(found) { @causes.push(found) }
    @observe()
    cause
  }
}

// Keeps line 1 nearly full, and posts an urgent packet every 50 ms or at the next wake-up.
pub fn Host.download(edit self, length: Duration) {
  end = @now() + length
  var urgent_at = @now()
  while @now() < end {
    @post((2_990_000 - @held()) / 1500)
    if @now() >= urgent_at {
      @post_urgent()
      urgent_at = @now() + 50ms
    }

    @step()
  }
}

fn Host.observe(edit self) {
  for notice in replace(edit @rig.notices, []) {
    expect not replace(edit @is_told[Int(notice.tag)], true)
    if @urgent_posted_at.swap_remove(notice.tag) is some(posted_at) {
      @seen.worst_urgent_delay = max(@seen.worst_urgent_delay, @now() - posted_at)
    }
  }

  held = @held_in(0) + @held_in(1)
  @seen.most_on_card = max(@seen.most_on_card, @rig.driver.totals().waiting - held)
  @seen.highest_limit = max(@seen.highest_limit, @rig.driver.limit())
}
