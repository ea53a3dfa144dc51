// Learns how few bytes have to be queued to keep the wire busy.
//
// A poll can only refill the ring up to the limit, and that has to last until the next refill
// reaches the card. So the limit rises quickly when the wire starves, and comes down slowly toward
// the most that the wire has taken between two polls.

// The top of this range is more than any ring can hold. A limit of 0 would stop the queue for good.
pub type LimitBytes = Int where 1 <= it <= 1 << 30

// Equal bounds give a fixed limit.
pub data Learning {
  min_bytes: LimitBytes = 1,
  max_bytes: LimitBytes = 1 << 30,

  // How long the wire has to be busy, with slack, before the limit is lowered.
  patience: Duration = 100ms,
} where min_bytes <= max_bytes and patience > 0s

// A run of polls which all found that the limit was more than the wire had taken.
data Slack {
  most_drained: Size,

  // How long the wire has been busy between those polls. Time that it stood still shows no slack.
  lasted: Duration,

  // The time of the latest poll, unless the wire has stood still since then.
  busy_since: MonotonicTime?,
}

pub type Limit {
  pub readonly learning: Learning,
  pub readonly bytes: LimitBytes,
  slack: Slack? = none,
}
  claim @learning.min_bytes <= @bytes <= @learning.max_bytes
  claim if @slack is some(slack) {
    slack.most_drained < @bytes and slack.lasted < @learning.patience
  }
  claim every method { @learning == old @learning }

pub fn Limit.new(learning: Learning) -> Limit { Limit { learning, bytes: learning.min_bytes } }

pub spec fn Limit.is_fresh(self) -> Bool { @bytes == @learning.min_bytes and @slack is none }

// Whether the limit would now let a sender past this backlog, or is as high as it may go.
pub spec fn Limit.allows(self, backlog: Int) -> Bool {
  @bytes > backlog or @bytes == @learning.max_bytes
}

pub fn Limit.forget(edit self) { self = Limit(@learning) }

// The wire went idle after a sender had been turned away with `backlog` bytes waiting.
pub fn Limit.note_starvation(edit self, backlog: u32) {
  claim @bytes >= old @bytes
  claim @allows(backlog)
  claim @bytes == old @bytes or 4 * (@bytes - 1) <= 5 * backlog

  // This builds on the backlog and not on the limit, so that several reports of the same shortage
  // raise it only once.
  enough = Int(backlog) + backlog / 4 + 1
  @bytes = max(@bytes, min(enough, @learning.max_bytes))
  @slack = none
}

// The wire has stood still since the last poll. The slack so far is kept, or traffic that comes in
// bursts could never lower the limit.
pub fn Limit.note_pause(edit self) {
  claim @bytes == old @bytes

  if edit @slack is some(slack) { slack.busy_since = none }
}

// The wire has been busy ever since the last poll, and has taken `drained` bytes.
pub fn Limit.note_busy(edit self, now: MonotonicTime, drained: Size) {
  claim min(drained, old @bytes) <= @bytes <= old @bytes and 2 * @bytes >= old @bytes
  claim if @bytes < old @bytes {
    old @slack is some(slack)
      and slack.busy_since is some(since)
      and slack.lasted + (now - since) >= @learning.patience
  }

  if drained >= @bytes {
    @slack = none
    return
  }

  lasted = (@slack?.lasted else 0s) + (now - (@slack?.busy_since else now))
  most_drained = max(drained, @slack?.most_drained else 0)
  if lasted < @learning.patience {
    @slack = Slack { most_drained, lasted, busy_since: now }
    return
  }

  // Only half goes, since some of the slack covers the time that a refill takes to reach the card.
  @bytes = max(@bytes - (@bytes - most_drained) / 2, @learning.min_bytes)
  @slack = none
}
