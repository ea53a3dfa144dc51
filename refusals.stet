// The life of a refusal, which is the only thing that can raise the limit.
//
// A refusal marks a gap in the queue: the place behind some packet where another would have gone,
// if the limit had let it. It's *standing* while that gap is at the end of the queue.
//
// 1. It starts when the limit alone turns a packet away (`note_refusal`).
// 2. While it stands, it ends if its sender gives up (`age_refusal`) or its packet is known to have
//    gone (`forget_refusal`). Once another packet joins, it's fixed (`fix_refusal`).
// 3. It counts if the wire runs dry in its gap (`count_refusal`).
// 4. It's spent once the packet ahead of the gap has left, since it's only read at that moment. So
//    a reset needn't clear it: the next packet takes it along, with none ahead to leave.

part of queue

// How many bytes were waiting, which is at least the limit.
type Backlog = u32 where it > 0
internal data Refusal { backlog: Backlog }

// The limit has turned away a packet that the ring and the buffers had room for.
fn Queue.note_refusal(edit self) {
  @standing_refusal = Refusal { backlog: Backlog(@totals.waiting) }
}

// A poll has found the descriptors up to `finished` done. A sender that hasn't used the room which
// an earlier poll made has given up, but a poll that finds nothing new may have come before its
// turn.
fn Queue.age_refusal(edit self, finished: Int) {
  if @standing_refusal is none or @totals.waiting >= @limit.bytes { return }
  if @is_oldest_within(finished) { @standing_refusal = none }
}

// Lines needn't wait for a poll to learn that the refused packet has gone. `Lines.feed` calls this
// when nothing is held. `LineDriver.withdraw` does before it feeds, which starts a new refusal if
// the limit still stops a packet.
internal fn Queue.forget_refusal(edit self) { @standing_refusal = none }

// A packet is joining the queue, and keeps the refusal for the gap ahead of it.
fn Queue.fix_refusal(edit self) -> Refusal? { @standing_refusal.take() }

// The wire ran dry after the packet that has just left the queue.
fn Queue.count_refusal(edit self) {
  if @refusal_at_front() is some(refusal) { @limit.note_starvation(refusal.backlog) }
}

fn Queue.refusal_at_front(self) -> Refusal? {
  if @entries.first() is some(next) { next.refusal_ahead } else { @standing_refusal }
}

// How many bytes were waiting when the limit alone turned a sender away behind the packet at this
// place, or 0 if it didn't. That doesn't count if the sender has room by now, and hasn't used it.
spec fn Queue.refused_behind(self, at: Int) -> Int {
  if 0 <= at < @entries.size - 1 { return @entries[at + 1].refusal_ahead?.backlog else 0 }
  if @totals.waiting >= @limit.bytes { @standing_refusal?.backlog else 0 } else { 0 }
}

// Whether the wire went idle just after the packet at this place, where the limit had turned a
// sender away.
spec fn Queue.starved_after(self, at: Int, ran_dry_at: u16?) -> Bool {
  0 <= at < @entries.size
    and @refused_behind(at) > 0
    and ran_dry_at is some(count)
    and count == (@retired + @descriptors_of(at + 1)).floor_mod(1 << 16)
}

// Whether the limit has changed as it should, now that the oldest `finished` packets have left. It
// rises past a backlog that starved the wire, by at most a quarter, and rises for nothing else. It
// only falls if the wire has been busy and has finished something, and then by at most half.
internal spec fn Queue.has_learned(self, before: Queue, finished: Int, ran_dry_at: u16?) -> Bool {
  (every at in 0..finished {
    if before.starved_after(at, ran_dry_at) { @limit.allows(before.refused_behind(at)) }
  })
    and (@limit.bytes <= before.limit.bytes or any at in 0..finished {
      before.starved_after(at, ran_dry_at)
        and 4 * (@limit.bytes - 1) <= 5 * before.refused_behind(at)
    })
    and 2 * @limit.bytes >= before.limit.bytes
    and (@limit.bytes >= before.limit.bytes or (finished > 0 and ran_dry_at is none))
}

// Whether a refusal has lapsed just if packets have finished while its sender left room unused.
internal spec fn Queue.has_aged_refusal(self, before: Queue, finished: Int) -> Bool {
  has_given_up = finished > 0 and before.totals.waiting < before.limit.bytes
  @standing_refusal == if has_given_up { none } else { before.standing_refusal }
}

internal spec fn Queue.has_only_forgotten_refusal(self, before: Queue) -> Bool {
  identical(self, Queue { ..before, standing_refusal: none })
}
