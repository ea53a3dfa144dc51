// The packets that the card has been given, and the account of their bytes.

import ./account { Cause, Notice, Outcome, Totals, tags, totals_are_full }
import ./card {
  Card, Descriptor, Progress, Restart, RingSize, Speed, max_chain_size, max_packet_size,
}
import ./chain { chain_size, flatten, is_piece, offset_of, write_chain }
import ./limit { Learning, Limit }
import ./packet { BadPacket, Buffers, Fragment, Shape, fault_of, measure, pieces_of, size_of }

// A packet that isn't accepted stays with its sender, who can offer it again after the next poll.
pub type Admission = accepted | limit_reached | ring_full | buffers_full | link_down

type Entry {
  tag: u64,
  size: u16,
  descriptors: u8,
  is_flattened: Bool,

  // Which buffer holds the packet, if it's flattened.
  buffer: ProofOnly<u16>,

  // The queue's `refused_backlog` when this packet joined it. An idle wire just before this packet
  // is only the limit's fault if that isn't 0.
  refused_backlog: u32,
}
  claim 1 <= @descriptors <= @size <= max_packet_size

internal unique type Queue {
  ring_size: RingSize,
  entries: Deque<Entry>,
  internal readonly totals: Totals = Totals {},
  internal readonly limit: Limit,
  internal readonly speed: Speed?,

  // Counts of descriptors since the card's last reset.
  written: Int = 0,
  announced: Int = 0,
  retired: Int = 0,

  // Packets finish in order, so the buffers are used in turn.
  internal readonly buffers: Buffers,
  next_buffer: u16 = 0,
  busy_buffers: u16 = 0,

  // How many bytes were waiting when the limit alone last turned a sender away. This is 0 if a
  // packet has joined since, or that sender has given up.
  internal readonly refused_backlog: u32 = 0,
}
  claim @totals.accepted == @totals.completed + @totals.failed + @totals.waiting
  claim @totals.waiting == @entries.items().sum(entry => entry.size)
  claim @written - @retired == @entries.items().sum(entry => entry.descriptors)
  claim 0 <= @retired and @written - @retired <= @ring_size
  claim 0 <= @announced <= @written
  claim 0 <= @totals.completed and 0 <= @totals.failed

  // A descriptor has at least one byte, so no count overflows before `accepted` does.
  claim @retired <= @totals.completed + @totals.failed
  claim @written - @retired <= @totals.waiting <= (@written - @retired) * max_packet_size
  claim @busy_buffers == @entries.items().count(entry => entry.is_flattened)
  claim every entry in @entries.items() { entry.size > 0 }
  claim @next_buffer < @buffers.count and @busy_buffers <= @buffers.count
  claim has_buffers_in_turn(@entries.items(), @next_buffer, @buffers.count)
  claim every method {
    @is_set_up_with(old @ring_size, old @buffers, old @limit.learning)
  }

// Whether the flattened packets hold the buffers just before `next`, in order, around the circle.
spec fn has_buffers_in_turn(entries: [Entry], next: Int, count: Int) -> Bool {
  every at, entry in entries {
    end = entry.buffer + entries[at..].count(later => later.is_flattened)
    if entry.is_flattened {
      entry.buffer < count and (end == next or end == next + count)
    }
  }
}

internal spec fn Queue.is_set_up_with(
  self,
  ring_size: RingSize,
  buffers: Buffers,
  learning: Learning,
) -> Bool {
  @ring_size == ring_size and @buffers == buffers and @limit.learning == learning
}

internal spec fn Queue.is_announced(self) -> Bool { @announced == @written }

// The tags of the packets that are still owed a notice, oldest first.
internal spec fn Queue.owed(self) -> [u64] { @entries.items().map(entry => entry.tag) }

internal spec fn Queue.sizes(self) -> [u16] { @entries.items().map(entry => entry.size) }

// Whether the notices that have been added are for just the packets that have left the queue, in
// order, and the totals have grown by the bytes that those notices report.
internal spec fn Queue.has_settled(
  self,
  before: Queue,
  notices: [Notice],
  earlier: [Notice],
) -> Bool {
  tags(notices) + @owed() == tags(earlier) + before.owed()
    and @totals.follows(before.totals, notices, earlier)
}

// Whether the earlier notices are untouched, and each new one has the tag and the size of the
// packet at its place in the queue.
internal spec fn Queue.is_named_by(self, notices: [Notice], earlier: [Notice]) -> Bool {
  told = notices.size - earlier.size
  0 <= told <= @entries.size and notices[..earlier.size] == earlier and every at in 0..told {
    notices[earlier.size + at].tag == @entries[at].tag
      and notices[earlier.size + at].size == @entries[at].size
  }
}

// Whether the new notices name the oldest packets, and the packets that are left are as they were.
internal spec fn Queue.has_told_oldest(
  self,
  before: Queue,
  notices: [Notice],
  earlier: [Notice],
) -> Bool {
  before.is_named_by(notices, earlier)
    and identical(@entries.items(), before.entries.items()[notices.size - earlier.size..])
}

// How many descriptors the oldest `count` packets have.
spec fn Queue.descriptors_of(self, count: Int) -> Int {
  @entries.items()[..count.clamp(0, @entries.size)].sum(entry => entry.descriptors)
}

// How many descriptors one of the card's counts is past the last packet that has had its notice.
spec fn Queue.distance_to(self, count: u16) -> Int { (count - @retired).floor_mod(1 << 16) }

// Whether a count stays within the descriptors that the card has been told of.
internal spec fn Queue.is_believable(self, count: u16) -> Bool {
  @distance_to(count) <= @announced - @retired
}

// Whether a count is believable, and takes in the whole chain of the packet at this place.
internal spec fn Queue.covers(self, count: u16, at: Int) -> Bool {
  @is_believable(count) and @descriptors_of(at + 1) <= @distance_to(count)
}

// Whether the notices from `first` on are for just the packets that the count covers, and say
// :sent.
internal spec fn Queue.is_completed_by(self, count: u16, notices: [Notice], first: Int) -> Bool {
  first >= 0
    and (every at in 0..@entries.size { (first + at < notices.size) == @covers(count, at) })
    and every at in first..notices.size { notices[at].outcome is :sent }
}

// Whether the notices from `first` on are for every packet, and say :sent of just those that a
// reset's count covers. A card that has given an impossible count isn't believed at all.
internal spec fn Queue.is_emptied_by(
  self,
  count: u16,
  cause: Cause,
  notices: [Notice],
  first: Int,
) -> Bool {
  first >= 0 and notices.size == first + @entries.size and every at in 0..@entries.size {
    is_sent = cause is not :bad_count and @covers(count, at)
    notices[first + at].outcome == if is_sent { Outcome.sent } else { Outcome.failed(cause) }
  }
}

// How many bytes were waiting when the limit alone turned a sender away behind the packet at this
// place, or 0 if it didn't. That doesn't count if the sender has room by now, and hasn't used it.
spec fn Queue.refused_behind(self, at: Int) -> Int {
  if 0 <= at < @entries.size - 1 { return @entries[at + 1].refused_backlog }
  if @totals.waiting >= @limit.bytes { @refused_backlog } else { 0 }
}

// Whether the wire went idle just after the packet at this place, where the limit had turned a
// sender away.
spec fn Queue.starved_after(self, at: Int, ran_dry_at: u16?) -> Bool {
  0 <= at < @entries.size
    and @refused_behind(at) > 0
    and ran_dry_at is some(count)
    and count == (@retired + @descriptors_of(at + 1)).floor_mod(1 << 16)
}

// Whether the limit has changed as it should, now that the oldest `finished` packets have left. It
// rises past a backlog that starved the wire, by at most a quarter, and rises for nothing else. It
// only falls if the wire has been busy and has finished something, and then by at most half.
internal spec fn Queue.has_learned(self, before: Queue, finished: Int, ran_dry_at: u16?) -> Bool {
  (every at in 0..finished {
    if before.starved_after(at, ran_dry_at) { @limit.allows(before.refused_behind(at)) }
  })
    and (@limit.bytes <= before.limit.bytes or any at in 0..finished {
      before.starved_after(at, ran_dry_at)
        and 4 * (@limit.bytes - 1) <= 5 * before.refused_behind(at)
    })
    and 2 * @limit.bytes >= before.limit.bytes
    and (@limit.bytes >= before.limit.bytes or (finished > 0 and ran_dry_at is none))
}

// Whether a refusal has lapsed just if packets have finished while its sender left room unused.
internal spec fn Queue.has_aged_refusal(self, before: Queue, finished: Int) -> Bool {
  has_given_up = finished > 0 and before.totals.waiting < before.limit.bytes
  @refused_backlog == if has_given_up { 0 } else { before.refused_backlog }
}

internal spec fn Queue.has_only_forgotten_refusal(self, before: Queue) -> Bool {
  identical(self, Queue { ..before, refused_backlog: 0 })
}

// Whether a reset has kept the limit if the link's speed is the same, and else forgotten it.
internal spec fn Queue.has_followed_link(self, before: Queue) -> Bool {
  if @speed == before.speed { @limit.bytes == before.limit.bytes } else { @limit.is_fresh() }
}

// Whether these bytes are inside the driver's buffers, and clear of those that packets still hold.
spec fn Queue.is_free(self, address: Int, size: Int) -> Bool {
  @buffers.address <= address
    and address + size <= @buffers.start_of(@buffers.count)
    and every entry in @entries.items() {
      not entry.is_flattened
        or address + size <= @buffers.start_of(entry.buffer)
        or address >= @buffers.start_of(entry.buffer + 1)
    }
}

// Whether the link, the ring and the buffers would all let this packet go now.
spec fn Queue.could_send(self, fragments: [Fragment]) -> Bool {
  @speed is not none
    and @written - @retired + chain_size(fragments) <= @ring_size
    and (pieces_of(fragments) <= max_chain_size or @busy_buffers < @buffers.count)
}

// Whether the limit would too.
internal spec fn Queue.has_room_for(self, fragments: [Fragment]) -> Bool {
  @could_send(fragments) and @totals.waiting < @limit.bytes
}

internal fn Queue.new(ring_size: RingSize, buffers: Buffers, learning: Learning) -> Queue {
  claim Card.reset(ring_size) called and result.is_set_up_with(ring_size, buffers, learning)
  claim every Card.reset returned restart { result.speed == restart.speed }
  claim result.totals == Totals {} and result.limit.is_fresh()

  var entries = Deque<Entry>()
  entries.reserve(ring_size)
  speed = Card.reset(ring_size).speed
  Queue { ring_size, entries, limit: Limit(learning), speed, buffers }
}

// Answers a sender's offer of a packet.
internal fn Queue.add(edit self, tag: u64, fragments: [Fragment]) -> Admission fails BadPacket {
  claim terminates
  claim before totals_are_full() { old @totals.accepted + size_of(fragments) > Int.max_value() }
  claim if fault_of(fragments, @buffers) is some(fault) { fails fault } else { succeeds }
  claim if fails { identical(self, old self) }
  claim if succeeds and result is :accepted {
    old @totals.waiting < old @limit.bytes
      and @owed() == (old self).owed() + [tag]
      and @totals.accepted == old @totals.accepted + size_of(fragments)
      and @totals.waiting == old @totals.waiting + size_of(fragments)
  } else {
    @owed() == (old self).owed() and @totals == old @totals
  }

  claim if succeeds and result is :accepted {
    @sizes() == (old self).sizes() + [u16(size_of(fragments))]
  } else {
    @sizes() == (old self).sizes()
  }

  claim identical(@limit, old @limit) and @speed == old @speed
  claim if succeeds and old @speed is not none {
    (result is :limit_reached) == (old @totals.waiting >= old @limit.bytes)
  }

  // Any other refusal has a true reason too, so a packet that there's room for is accepted.
  claim if succeeds {
    match result {
      :link_down => @speed is none
      :ring_full => @written - @retired + chain_size(fragments) > @ring_size
      :buffers_full => pieces_of(fragments) > max_chain_size and @busy_buffers == @buffers.count
      :accepted | :limit_reached => @speed is not none
    }
  }

  claim if succeeds { (result is :accepted) == (old self).has_room_for(fragments) }
  claim if succeeds and result is not :accepted { not @has_room_for(fragments) }

  // Each packet's chain stays where it was, and a new one ends with the last descriptor written.
  claim @retired == old @retired
  claim every at, was in old @entries.items() { identical(@entries[at], was) }

  // A refusal only counts toward starvation if a higher limit would have let the packet go.
  claim if succeeds and result is :accepted {
    @entries[@entries.size - 1].refused_backlog == old @refused_backlog and @refused_backlog == 0
  } else if succeeds and result is :limit_reached and (old self).could_send(fragments) {
    @refused_backlog == @totals.waiting
  } else {
    @refused_backlog == old @refused_backlog
  }

  // An empty queue takes any packet that can be sent, so no sender waits for a poll in vain.
  claim if succeeds and old @totals.waiting == 0 and old @speed is not none { result is :accepted }

  // A whole chain is written to the next free slots or nothing is, and the card isn't told yet.
  claim Card.notify never called and @announced == old @announced
  claim Card.write.calls.size == @written - old @written
  claim @written - old @written
    == if succeeds and result is :accepted { chain_size(fragments) } else { 0 }

  claim before Card.write(slot, descriptor) {
    position = old @written + Card.write.calls.size
    slot == position % old @ring_size
      and position - old @retired < old @ring_size
      and descriptor.is_last == (Card.write.calls.size + 1 == chain_size(fragments))
  }

  // The chain names the sender's pieces in order, or else a buffer that they're copied to end to
  // end.
  spec is_scattered = pieces_of(fragments) > max_chain_size
  spec buffer = (old @buffers).start_of(old @next_buffer)
  claim before Card.write(_, descriptor) {
    if is_scattered {
      descriptor.address == buffer and descriptor.size == size_of(fragments)
    } else {
      is_piece(fragments, Card.write.calls.size, descriptor.address, descriptor.size)
    }
  }

  claim Card.copy_memory.calls.size
    == if succeeds and result is :accepted and is_scattered { pieces_of(fragments) } else { 0 }

  claim before Card.copy_memory(from, to, bytes) {
    is_piece(fragments, Card.copy_memory.calls.size, from, bytes)
      and to == buffer + offset_of(fragments, Card.copy_memory.calls.size)
      and buffer <= to
      and to + bytes <= buffer + size_of(fragments)
  }

  // A packet holds its buffer until its notice, and nothing is copied over it meanwhile.
  claim before Card.copy_memory(_, to, bytes) { (old self).is_free(to, bytes) }
  claim if succeeds and result is :accepted {
    added = @entries[@entries.size - 1]
    added.is_flattened == is_scattered and @buffers.start_of(added.buffer) == buffer
  }

  // Copies stay inside the buffers, and no accepted packet has a byte of its sender's there.
  claim if succeeds and result is :accepted {
    every fragment in fragments {
      every at in 0..Int(fragment.size) { @buffers.leaves_to_senders(fragment.address + at) }
    }
  }

  Shape { size, pieces } = measure(fragments, @buffers)
  if @speed is none { return :link_down }

  is_flattened = pieces > max_chain_size
  descriptors = if is_flattened { 1 } else { pieces }
  lacks_slots = @written - @retired + descriptors > @ring_size
  lacks_buffer = is_flattened and @busy_buffers == @buffers.count
  if @totals.waiting >= @limit.bytes {
    // More bytes on the card can't make up for a slot or a buffer.
    if not lacks_slots and not lacks_buffer { @refused_backlog = u32(@totals.waiting) }
    return :limit_reached
  }

  if lacks_slots { return :ring_full }
  if lacks_buffer { return :buffers_full }

  accepted = @totals.accepted.checked_add(size) else totals_are_full()
  entry = Entry {
    tag,
    size: u16(size),
    descriptors: u8(descriptors),
    is_flattened,
    buffer: proof_only(@next_buffer),
    refused_backlog: replace(edit @refused_backlog, 0),
  }

  if is_flattened {
    proof next_is_free(self)
    address = @buffers.address + u64(@next_buffer) * max_packet_size
    flatten(fragments, address)
    Card.write(@written & (@ring_size - 1), Descriptor { address, size: u16(size), is_last: true })
    @next_buffer = if @next_buffer + 1 == @buffers.count { 0 } else { @next_buffer + 1 }
    @busy_buffers += 1
  } else {
    write_chain(fragments, pieces, @written, @ring_size)
  }

  @written += descriptors
  @entries.push_back(entry)
  @totals.accepted = accepted
  @totals.waiting += size
  :accepted
}

internal fn Queue.forget_refusal(edit self) { @refused_backlog = 0 }

// Buffers are taken and given back in the same order, so if any is free then the next one is.
proof fn next_is_free(queue: Queue) {
  require queue.busy_buffers < queue.buffers.count
  claim every entry in queue.entries.items() {
    if entry.is_flattened { entry.buffer != queue.next_buffer }
  }
}

// Tells the card about every packet that it hasn't heard of, in one notification.
internal fn Queue.announce(edit self) {
  claim @is_announced() and identical(self, Queue { ..old self, announced: @announced })
  claim Card.notify.calls.size == if (old self).is_announced() { 0 } else { 1 }
  claim before Card.notify(count) { count == u16.wrap(old @written) }

  if @announced == @written { return }
  Card.notify(u16.wrap(@written))
  @announced = @written
}

// Whether the card could really have finished with this many descriptors.
internal fn Queue.is_possible(self, done: u16) -> Bool {
  claim result == @is_believable(done)

  @descriptors_until(done) <= @announced - @retired
}

// Whether a count takes in the oldest packet.
internal fn Queue.has_finished_any(self, done: u16) -> Bool {
  proved require @is_believable(done) and @totals.waiting > 0
  claim result == @covers(done, 0)

  @is_oldest_within(@retired + @descriptors_until(done))
}

// Whether it takes in the newest.
internal fn Queue.has_finished_all(self, done: u16) -> Bool {
  proved require @is_believable(done)
  claim result == @covers(done, @owed().size - 1)

  @retired + @descriptors_until(done) == @written
}

// Undoes the wrapping of one of the card's counts.
fn Queue.descriptors_until(self, count: u16) -> Int {
  claim result == @distance_to(count)

  Int(count -% u16.wrap(@retired))
}

// Gives notice of each packet whose whole chain the card has finished, and learns from the wire.
// Returns whether there were any.
internal fn Queue.complete(
  edit self,
  now: MonotonicTime,
  progress: Progress,
  edit notices: List<Notice>,
) -> Bool {
  proved require @is_believable(progress.done)
  claim @has_settled(old self, notices, old notices)
  claim @has_told_oldest(old self, notices, old notices)
  claim (old self).is_completed_by(progress.done, notices, old notices.size)
  claim @has_learned(old self, notices.size - old notices.size, progress.ran_dry_at)
  claim @has_aged_refusal(old self, notices.size - old notices.size)
  claim @announced == old @announced and @written == old @written
  claim result == (@totals.waiting < old @totals.waiting)
  claim if not result {
    identical(self, Queue { ..old self, limit: @limit }) and notices == old notices
  }

  // A sender that hasn't used the room which an earlier poll made has given up.
  standing_refusal = if @totals.waiting < @limit.bytes { 0 } else { @refused_backlog }
  finished = @retired + @descriptors_until(progress.done)
  var drained = 0
  while @is_oldest_within(finished) {
    invariant @has_settled(old self, notices, old notices)
    invariant @has_told_oldest(old self, notices, old notices)
    invariant @retired == old @retired + (old self).descriptors_of(notices.size - old notices.size)
    invariant @retired <= finished
    invariant drained == old @totals.waiting - @totals.waiting
    invariant @has_learned(old self, notices.size - old notices.size, progress.ran_dry_at)
    invariant @limit.bytes >= old @limit.bytes
    invariant if drained == 0 { identical(self, old self) and notices == old notices }
    invariant every at in old notices.size..notices.size { notices[at].outcome is :sent }
    decreases @entries.size

    drained += @retire(:sent, edit notices).size
    if progress.ran_dry_at == u16.wrap(@retired) {
      backlog = @entries.first()?.refused_backlog else standing_refusal
      prove backlog == (old self).refused_behind(notices.size - old notices.size - 1)
      if backlog > 0 {
        prove (old self).starved_after(notices.size - old notices.size - 1, progress.ran_dry_at)
        @limit.note_starvation(backlog)
      }
    }
  }

  proof covers_oldest(old self, progress.done, notices.size - old notices.size)

  // A poll that finds nothing new may have come before the sender's turn.
  if drained > 0 { @refused_backlog = standing_refusal }

  // A wire that's idle because nobody has anything to send says nothing about the limit.
  if progress.ran_dry_at is not none {
    @limit.note_pause()
  } else if drained > 0 {
    @limit.note_busy(now, drained)
  }

  drained > 0
}

// Resets the card, and gives notice of every packet. Only the reset's own count says which of them
// failed, since the card may have sent more since its status was read.
internal fn Queue.reset(edit self, cause: Cause, edit notices: List<Notice>) {
  claim @has_settled(old self, notices, old notices) and @owed().size == 0
  claim @has_told_oldest(old self, notices, old notices)
  claim if old @totals.waiting == 0 { identical(notices, old notices) }
  claim @is_announced() and @written == 0 and @has_followed_link(old self)
  claim Card.reset.calls.size == 1 and Card.reset(@ring_size) called
  claim every Card.reset returned restart {
    (old self).is_emptied_by(restart.done, cause, notices, old notices.size)
      and @speed == restart.speed
  }

  Restart { done, speed } = Card.reset(@ring_size)
  if cause is not :bad_count and @is_possible(done) {
    finished = @retired + @descriptors_until(done)
    while @is_oldest_within(finished) {
      invariant @has_told_oldest(old self, notices, old notices)
      invariant @retired <= finished
      invariant every at in old notices.size..notices.size { notices[at].outcome is :sent }
      decreases @entries.size

      _ = @retire(:sent, edit notices)
    }

    proof covers_oldest(old self, done, notices.size - old notices.size)
  }

  spec sent = notices.size - old notices.size
  prove every at in 0..old @entries.size {
    (at < sent) == (cause is not :bad_count and (old self).covers(done, at))
  }

  while not @entries.is_empty() {
    invariant @has_told_oldest(old self, notices, old notices)
    invariant notices.size >= old notices.size + sent
    invariant every at in old notices.size..notices.size {
      is_sent = at < old notices.size + sent
      notices[at].outcome == if is_sent { Outcome.sent } else { Outcome.failed(cause) }
    }

    decreases @entries.size

    _ = @retire(:failed(cause), edit notices)
  }

  (@written, @announced, @retired) = (0, 0, 0)

  // A limit that suited a fast link would be a long queue on a slow one. This goes by the speed and
  // not the cause, since the link may change just as the card is reset for another reason.
  if speed != @speed { @limit.forget() } else { @limit.note_pause() }
  @speed = speed
}

// Chains follow each other, so a count that stops short of one covers none of those after it.
proof fn covers_oldest(queue: Queue, count: u16, packets: Int) {
  require queue.is_believable(count) and 0 <= packets <= queue.entries.size
  require queue.descriptors_of(packets) <= queue.distance_to(count)
  require packets == queue.entries.size or not queue.covers(count, packets)
  claim every at in 0..queue.entries.size { queue.covers(count, at) == (at < packets) }
}

fn Queue.is_oldest_within(self, finished: Int) -> Bool {
  @entries.first() is some(entry) and @retired + entry.descriptors <= finished
}

// Takes the oldest packet out of the queue, frees what it held, and tells its sender.
fn Queue.retire(edit self, outcome: Outcome, edit notices: List<Notice>) -> Entry {
  require @entries.size > 0
  claim identical(result, (old @entries)[0])
  claim identical(@entries.items(), (old @entries.items())[1..])
  claim @retired == old @retired + result.descriptors
  claim notices == old notices + [Notice { tag: result.tag, size: result.size, outcome }]
  claim @has_settled(old self, notices, old notices)

  entry = @entries[0]
  @entries.pop_front()
  @retired += entry.descriptors
  @busy_buffers -= u16(entry.is_flattened)
  @totals.waiting -= entry.size
  match outcome {
    :sent => @totals.completed += entry.size
    :failed(_) => @totals.failed += entry.size
  }

  notices.push(Notice { tag: entry.tag, size: entry.size, outcome })
  entry
}
