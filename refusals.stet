// The life of a refusal, which is the only thing that can raise the limit.
//
// A refusal marks a gap in the queue: the place behind some packet where another would have gone,
// if the limit had let it. It's *standing* while that gap is at the end of the queue.
//
// 1. It starts when the limit alone turns a packet away (`note_refusal`).
// 2. While it stands, it ends if its sender gives up or its packet has gone (`forget_refusal`).
//    Once another packet joins, it's that packet's to keep (`pass_refusal`).
// 3. It counts if the wire runs dry in its gap (`count_refusal`).
// 4. It's spent once the packet ahead of the gap has left, since it's only read at that moment. So
//    a reset needn't clear it: the next packet takes it along, with none ahead to leave.

part of queue

// `backlog` is how many bytes were waiting. A real refusal has at least one, so 0 is free to mean
// that there's none. An optional would say that better, but made offers measurably slower.
internal data Refusal { backlog: u32 }
internal const no_refusal = Refusal { backlog: 0 }

// The limit has turned away a packet that the ring and the buffers had room for.
fn Queue.note_refusal(edit self) {
  @standing_refusal = Refusal { backlog: u32(@totals.waiting) }
}

// Ends the standing refusal. There are three occasions:
// - `Queue.complete` finds packets finished while the sender has given up. A poll that finds none
//   doesn't end it, since that may have come before the sender's turn.
// - `Lines.feed` finds nothing held, so the packet has gone one way or another.
// - `LineDriver.withdraw` may have taken the packet. It feeds next, which starts a new refusal if
//   the limit still stops one.
internal fn Queue.forget_refusal(edit self) { @standing_refusal = no_refusal }

// Whether the sender hasn't used the room that an earlier poll made. Ask before a poll makes more.
fn Queue.has_sender_given_up(self) -> Bool { @totals.waiting < @limit.bytes }

// A packet is joining the queue, and keeps the refusal for the gap ahead of it.
fn Queue.pass_refusal(edit self) -> Refusal { replace(edit @standing_refusal, no_refusal) }

// The wire ran dry after the packet that has just left the queue.
fn Queue.count_refusal(edit self, has_given_up: Bool) {
  backlog = @refusal_at_front(has_given_up).backlog
  if backlog > 0 { @limit.note_starvation(backlog) }
}

fn Queue.refusal_at_front(self, has_given_up: Bool) -> Refusal {
  if @entries.first() is some(next) { return next.refusal_ahead }
  if has_given_up { no_refusal } else { @standing_refusal }
}

// How many bytes were waiting when the limit alone turned a sender away behind the packet at this
// place, or 0 if it didn't. That doesn't count if the sender has room by now, and hasn't used it.
spec fn Queue.refused_behind(self, at: Int) -> Int {
  if 0 <= at < @entries.size - 1 { return @entries[at + 1].refusal_ahead.backlog }
  if @totals.waiting >= @limit.bytes { @standing_refusal.backlog } else { 0 }
}

// Whether the wire went idle just after the packet at this place, where the limit had turned a
// sender away.
spec fn Queue.starved_after(self, at: Int, ran_dry_at: u16?) -> Bool {
  0 <= at < @entries.size
    and @refused_behind(at) > 0
    and ran_dry_at is some(count)
    and count == (@retired + @descriptors_of(at + 1)).floor_mod(1 << 16)
}

// Whether the limit has changed as it should, now that the oldest `finished` packets have left. It
// rises past a backlog that starved the wire, by at most a quarter, and rises for nothing else. It
// only falls if the wire has been busy and has finished something, and then by at most half.
internal spec fn Queue.has_learned(self, before: Queue, finished: Int, ran_dry_at: u16?) -> Bool {
  (every at in 0..finished {
    if before.starved_after(at, ran_dry_at) { @limit.allows(before.refused_behind(at)) }
  })
    and (@limit.bytes <= before.limit.bytes or any at in 0..finished {
      before.starved_after(at, ran_dry_at)
        and 4 * (@limit.bytes - 1) <= 5 * before.refused_behind(at)
    })
    and 2 * @limit.bytes >= before.limit.bytes
    and (@limit.bytes >= before.limit.bytes or (finished > 0 and ran_dry_at is none))
}

// Whether a refusal has lapsed just if packets have finished while its sender left room unused.
internal spec fn Queue.has_aged_refusal(self, before: Queue, finished: Int) -> Bool {
  has_given_up = finished > 0 and before.totals.waiting < before.limit.bytes
  @standing_refusal == if has_given_up { no_refusal } else { before.standing_refusal }
}

internal spec fn Queue.has_only_forgotten_refusal(self, before: Queue) -> Bool {
  identical(self, Queue { ..before, standing_refusal: no_refusal })
}
