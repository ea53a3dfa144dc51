// How packets leave the queue: by a count in the card's status, or at a reset.

part of queue

// Gives notice of each packet whose whole chain the card has finished, and learns from the wire.
// Returns whether there were any.
internal fn Queue.complete(
  edit self,
  now: MonotonicTime,
  progress: Progress,
  edit notices: List<Notice>,
) -> Bool {
  proved require @is_believable(progress.done)
  claim @has_settled(old self, notices, old notices)
  claim @has_told_oldest(old self, notices, old notices)
  claim (old self).is_completed_by(progress.done, notices, old notices.size)
  claim @has_learned(old self, notices.size - old notices.size, progress.ran_dry_at)
  claim @has_aged_refusal(old self, notices.size - old notices.size)
  claim @announced == old @announced and @written == old @written
  claim result == (@totals.waiting < old @totals.waiting)
  claim if not result {
    identical(self, Queue { ..old self, limit: @limit }) and notices == old notices
  }

  finished = @retired + @descriptors_until(progress.done)
  has_given_up = @has_sender_given_up()
  var drained = 0
  while @is_oldest_within(finished) {
    invariant @has_settled(old self, notices, old notices)
    invariant @has_told_oldest(old self, notices, old notices)
    invariant @retired == old @retired + (old self).descriptors_of(notices.size - old notices.size)
    invariant @retired <= finished
    invariant drained == old @totals.waiting - @totals.waiting
    invariant @has_learned(old self, notices.size - old notices.size, progress.ran_dry_at)
    invariant @limit.bytes >= old @limit.bytes
    invariant if drained == 0 { identical(self, old self) and notices == old notices }
    invariant every at in old notices.size..notices.size { notices[at].outcome is :sent }
    decreases @entries.size

    drained += @retire(:sent, edit notices).size
    if progress.ran_dry_at == u16.wrap(@retired) {
      spec at = notices.size - old notices.size - 1
      spec backlog = @refusal_at_front(has_given_up).backlog
      prove backlog == (old self).refused_behind(at)
      prove if backlog > 0 { (old self).starved_after(at, progress.ran_dry_at) }
      @count_refusal(has_given_up)
    }
  }

  proof covers_oldest(old self, progress.done, notices.size - old notices.size)

  if drained > 0 and has_given_up { @forget_refusal() }

  // A wire that's idle because nobody has anything to send says nothing about the limit.
  if progress.ran_dry_at is not none {
    @limit.note_pause()
  } else if drained > 0 {
    @limit.note_busy(now, drained)
  }

  drained > 0
}

// Whether the notices from `first` on are for just the packets that the count covers, and say
// :sent.
internal spec fn Queue.is_completed_by(self, count: u16, notices: [Notice], first: Int) -> Bool {
  first >= 0
    and (every at in 0..@entries.size { (first + at < notices.size) == @covers(count, at) })
    and every at in first..notices.size { notices[at].outcome is :sent }
}

// Resets the card, and gives notice of every packet. Only the reset's own count says which of them
// failed, since the card may have sent more since its status was read.
internal fn Queue.reset(edit self, cause: Cause, edit notices: List<Notice>) {
  claim @has_settled(old self, notices, old notices) and @owed().size == 0
  claim @has_told_oldest(old self, notices, old notices)
  claim if old @totals.waiting == 0 { identical(notices, old notices) }
  claim @is_announced() and @written == 0 and @has_followed_link(old self)
  claim Card.reset.calls.size == 1 and Card.reset(@ring_size) called
  claim every Card.reset returned restart {
    (old self).is_emptied_by(restart.done, cause, notices, old notices.size)
      and @speed == restart.speed
  }

  Restart { done, speed } = Card.reset(@ring_size)
  if cause is not :bad_count and @is_possible(done) {
    finished = @retired + @descriptors_until(done)
    while @is_oldest_within(finished) {
      invariant @has_told_oldest(old self, notices, old notices)
      invariant @retired <= finished
      invariant every at in old notices.size..notices.size { notices[at].outcome is :sent }
      decreases @entries.size

      _ = @retire(:sent, edit notices)
    }

    proof covers_oldest(old self, done, notices.size - old notices.size)
  }

  spec sent = notices.size - old notices.size
  prove every at in 0..old @entries.size {
    (at < sent) == (cause is not :bad_count and (old self).covers(done, at))
  }

  while not @entries.is_empty() {
    invariant @has_told_oldest(old self, notices, old notices)
    invariant notices.size >= old notices.size + sent
    invariant every at in old notices.size..notices.size {
      is_sent = at < old notices.size + sent
      notices[at].outcome == if is_sent { Outcome.sent } else { Outcome.failed(cause) }
    }

    decreases @entries.size

    _ = @retire(:failed(cause), edit notices)
  }

  (@written, @announced, @retired) = (0, 0, 0)

  // A limit that suited a fast link would be a long queue on a slow one. This goes by the speed and
  // not the cause, since the link may change just as the card is reset for another reason.
  if speed != @speed { @limit.forget() } else { @limit.note_pause() }
  @speed = speed
}

// Whether the notices from `first` on are for every packet, and say :sent of just those that a
// reset's count covers. A card that has given an impossible count isn't believed at all.
internal spec fn Queue.is_emptied_by(
  self,
  count: u16,
  cause: Cause,
  notices: [Notice],
  first: Int,
) -> Bool {
  first >= 0 and notices.size == first + @entries.size and every at in 0..@entries.size {
    is_sent = cause is not :bad_count and @covers(count, at)
    notices[first + at].outcome == if is_sent { Outcome.sent } else { Outcome.failed(cause) }
  }
}

// Whether a reset has kept the limit if the link's speed is the same, and else forgotten it.
internal spec fn Queue.has_followed_link(self, before: Queue) -> Bool {
  if @speed == before.speed { @limit.bytes == before.limit.bytes } else { @limit.is_fresh() }
}

// Takes the oldest packet out of the queue, frees what it held, and tells its sender.
fn Queue.retire(edit self, outcome: Outcome, edit notices: List<Notice>) -> Entry {
  require @entries.size > 0
  claim identical(result, (old @entries)[0])
  claim identical(@entries.items(), (old @entries.items())[1..])
  claim @retired == old @retired + result.descriptors
  claim notices == old notices + [Notice { tag: result.tag, size: result.size, outcome }]
  claim @has_settled(old self, notices, old notices)

  entry = @entries[0]
  @entries.pop_front()
  @retired += entry.descriptors
  @busy_buffers -= u16(entry.is_flattened)
  @totals.waiting -= entry.size
  match outcome {
    :sent => @totals.completed += entry.size
    :failed(_) => @totals.failed += entry.size
  }

  notices.push(Notice { tag: entry.tag, size: entry.size, outcome })
  entry
}

// Whether the notices that have been added are for just the packets that have left the queue, in
// order, and the totals have grown by the bytes that those notices report.
internal spec fn Queue.has_settled(
  self,
  before: Queue,
  notices: [Notice],
  earlier: [Notice],
) -> Bool {
  tags(notices) + @owed() == tags(earlier) + before.owed()
    and @totals.follows(before.totals, notices, earlier)
}

// Whether the earlier notices are untouched, and each new one has the tag and the size of the
// packet at its place in the queue.
internal spec fn Queue.is_named_by(self, notices: [Notice], earlier: [Notice]) -> Bool {
  told = notices.size - earlier.size
  0 <= told <= @entries.size and notices[..earlier.size] == earlier and every at in 0..told {
    notices[earlier.size + at].tag == @entries[at].tag
      and notices[earlier.size + at].size == @entries[at].size
  }
}

// Whether the new notices name the oldest packets, and the packets that are left are as they were.
internal spec fn Queue.has_told_oldest(
  self,
  before: Queue,
  notices: [Notice],
  earlier: [Notice],
) -> Bool {
  before.is_named_by(notices, earlier)
    and identical(@entries.items(), before.entries.items()[notices.size - earlier.size..])
}

// Whether the card could really have finished with this many descriptors.
internal fn Queue.is_possible(self, done: u16) -> Bool {
  claim result == @is_believable(done)

  @descriptors_until(done) <= @announced - @retired
}

// Whether a count takes in the oldest packet.
internal fn Queue.has_finished_any(self, done: u16) -> Bool {
  proved require @is_believable(done) and @totals.waiting > 0
  claim result == @covers(done, 0)

  @is_oldest_within(@retired + @descriptors_until(done))
}

// Whether it takes in the newest.
internal fn Queue.has_finished_all(self, done: u16) -> Bool {
  proved require @is_believable(done)
  claim result == @covers(done, @owed().size - 1)

  @retired + @descriptors_until(done) == @written
}

// Undoes the wrapping of one of the card's counts.
fn Queue.descriptors_until(self, count: u16) -> Int {
  claim result == @distance_to(count)

  Int(count -% u16.wrap(@retired))
}

fn Queue.is_oldest_within(self, finished: Int) -> Bool {
  @entries.first() is some(entry) and @retired + entry.descriptors <= finished
}

// How many descriptors the oldest `count` packets have.
spec fn Queue.descriptors_of(self, count: Int) -> Int {
  @entries.items()[..count.clamp(0, @entries.size)].sum(entry => entry.descriptors)
}

// How many descriptors one of the card's counts is past the last packet that has had its notice.
spec fn Queue.distance_to(self, count: u16) -> Int { (count - @retired).floor_mod(1 << 16) }

// Whether a count stays within the descriptors that the card has been told of.
internal spec fn Queue.is_believable(self, count: u16) -> Bool {
  @distance_to(count) <= @announced - @retired
}

// Whether a count is believable, and takes in the whole chain of the packet at this place.
internal spec fn Queue.covers(self, count: u16, at: Int) -> Bool {
  @is_believable(count) and @descriptors_of(at + 1) <= @distance_to(count)
}

// Chains follow each other, so a count that stops short of one covers none of those after it.
proof fn covers_oldest(queue: Queue, count: u16, packets: Int) {
  require queue.is_believable(count) and 0 <= packets <= queue.entries.size
  require queue.descriptors_of(packets) <= queue.distance_to(count)
  require packets == queue.entries.size or not queue.covers(count, packets)
  claim every at in 0..queue.entries.size { queue.covers(count, at) == (at < packets) }
}
