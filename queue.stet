// The packets that the card has been given, and how they join it. completions.stet has how they
// leave.

part completions, refusals

import ./account { Cause, Notice, Outcome, Totals, tags, totals_are_full }
import ./card {
  Card, Descriptor, Progress, Restart, RingSize, Speed, max_chain_size, max_packet_size,
}
import ./chain { chain_size, flatten, is_piece, offset_of, write_chain }
import ./limit { Learning, Limit }
import ./packet { BadPacket, Buffers, Fragment, Shape, fault_of, measure, pieces_of, size_of }

// A packet that isn't accepted stays with its sender, who can offer it again after the next poll.
pub type Admission = accepted | limit_reached | ring_full | buffers_full | link_down

type Entry {
  tag: u64,
  size: u16,
  descriptors: u8,
  is_flattened: Bool,

  // Which buffer holds the packet, if it's flattened.
  buffer: ProofOnly<u16>,

  // The refusal that was standing when this packet joined the queue. See refusals.stet.
  refusal_ahead: Refusal,
}
  claim 1 <= @descriptors <= @size <= max_packet_size

internal unique type Queue {
  ring_size: RingSize,
  entries: Deque<Entry>,
  internal readonly totals: Totals = Totals {},
  internal readonly limit: Limit,
  internal readonly speed: Speed?,

  // Counts of descriptors since the card's last reset.
  written: Int = 0,
  announced: Int = 0,
  retired: Int = 0,

  // Packets finish in order, so the buffers are used in turn.
  internal readonly buffers: Buffers,
  next_buffer: u16 = 0,
  busy_buffers: u16 = 0,

  // The refusal behind the newest packet. See refusals.stet.
  internal readonly standing_refusal: Refusal = no_refusal,
}
  claim @totals.accepted == @totals.completed + @totals.failed + @totals.waiting
  claim @totals.waiting == @entries.items().sum(entry => entry.size)
  claim @written - @retired == @entries.items().sum(entry => entry.descriptors)
  claim 0 <= @retired and @written - @retired <= @ring_size
  claim 0 <= @announced <= @written
  claim 0 <= @totals.completed and 0 <= @totals.failed

  // A descriptor has at least one byte, so no count overflows before `accepted` does.
  claim @retired <= @totals.completed + @totals.failed
  claim @written - @retired <= @totals.waiting <= (@written - @retired) * max_packet_size
  claim @busy_buffers == @entries.items().count(entry => entry.is_flattened)
  claim every entry in @entries.items() { entry.size > 0 }
  claim @next_buffer < @buffers.count and @busy_buffers <= @buffers.count
  claim has_buffers_in_turn(@entries.items(), @next_buffer, @buffers.count)
  claim every method {
    @is_set_up_with(old @ring_size, old @buffers, old @limit.learning)
  }

internal fn Queue.new(ring_size: RingSize, buffers: Buffers, learning: Learning) -> Queue {
  claim Card.reset(ring_size) called and result.is_set_up_with(ring_size, buffers, learning)
  claim every Card.reset returned restart { result.speed == restart.speed }
  claim result.totals == Totals {} and result.limit.is_fresh()

  var entries = Deque<Entry>()
  entries.reserve(ring_size)
  speed = Card.reset(ring_size).speed
  Queue { ring_size, entries, limit: Limit(learning), speed, buffers }
}

internal spec fn Queue.is_set_up_with(
  self,
  ring_size: RingSize,
  buffers: Buffers,
  learning: Learning,
) -> Bool {
  @ring_size == ring_size and @buffers == buffers and @limit.learning == learning
}

internal spec fn Queue.is_announced(self) -> Bool { @announced == @written }

// The tags of the packets that are still owed a notice, oldest first.
internal spec fn Queue.owed(self) -> [u64] { @entries.items().map(entry => entry.tag) }

internal spec fn Queue.sizes(self) -> [u16] { @entries.items().map(entry => entry.size) }

// Answers a sender's offer of a packet.
internal fn Queue.add(edit self, tag: u64, fragments: [Fragment]) -> Admission fails BadPacket {
  claim terminates
  claim before totals_are_full() { old @totals.accepted + size_of(fragments) > Int.max_value() }
  claim if fault_of(fragments, @buffers) is some(fault) { fails fault } else { succeeds }
  claim if fails { identical(self, old self) }
  claim if succeeds and result is :accepted {
    old @totals.waiting < old @limit.bytes
      and @owed() == (old self).owed() + [tag]
      and @totals.accepted == old @totals.accepted + size_of(fragments)
      and @totals.waiting == old @totals.waiting + size_of(fragments)
  } else {
    @owed() == (old self).owed() and @totals == old @totals
  }

  claim if succeeds and result is :accepted {
    @sizes() == (old self).sizes() + [u16(size_of(fragments))]
  } else {
    @sizes() == (old self).sizes()
  }

  claim identical(@limit, old @limit) and @speed == old @speed
  claim if succeeds and old @speed is not none {
    (result is :limit_reached) == (old @totals.waiting >= old @limit.bytes)
  }

  // Any other refusal has a true reason too, so a packet that there's room for is accepted.
  claim if succeeds {
    match result {
      :link_down => @speed is none
      :ring_full => @written - @retired + chain_size(fragments) > @ring_size
      :buffers_full => pieces_of(fragments) > max_chain_size and @busy_buffers == @buffers.count
      :accepted | :limit_reached => @speed is not none
    }
  }

  claim if succeeds { (result is :accepted) == (old self).has_room_for(fragments) }
  claim if succeeds and result is not :accepted { not @has_room_for(fragments) }

  // Each packet's chain stays where it was, and a new one ends with the last descriptor written.
  claim @retired == old @retired
  claim every at, was in old @entries.items() { identical(@entries[at], was) }

  // A refusal only counts toward starvation if a higher limit would have let the packet go.
  claim if succeeds and result is :accepted {
    @entries[@entries.size - 1].refusal_ahead == old @standing_refusal
      and @standing_refusal == no_refusal
  } else if succeeds and result is :limit_reached and (old self).could_send(fragments) {
    @standing_refusal.backlog == @totals.waiting
  } else {
    @standing_refusal == old @standing_refusal
  }

  // An empty queue takes any packet that can be sent, so no sender waits for a poll in vain.
  claim if succeeds and old @totals.waiting == 0 and old @speed is not none { result is :accepted }

  // A whole chain is written to the next free slots or nothing is, and the card isn't told yet.
  claim Card.notify never called and @announced == old @announced
  claim Card.write.calls.size == @written - old @written
  claim @written - old @written
    == if succeeds and result is :accepted { chain_size(fragments) } else { 0 }

  claim before Card.write(slot, descriptor) {
    position = old @written + Card.write.calls.size
    slot == position % old @ring_size
      and position - old @retired < old @ring_size
      and descriptor.is_last == (Card.write.calls.size + 1 == chain_size(fragments))
  }

  // The chain names the sender's pieces in order, or else a buffer that they're copied to end to
  // end.
  spec is_scattered = pieces_of(fragments) > max_chain_size
  spec buffer = (old @buffers).start_of(old @next_buffer)
  claim before Card.write(_, descriptor) {
    if is_scattered {
      descriptor.address == buffer and descriptor.size == size_of(fragments)
    } else {
      is_piece(fragments, Card.write.calls.size, descriptor.address, descriptor.size)
    }
  }

  claim Card.copy_memory.calls.size
    == if succeeds and result is :accepted and is_scattered { pieces_of(fragments) } else { 0 }

  claim before Card.copy_memory(from, to, bytes) {
    is_piece(fragments, Card.copy_memory.calls.size, from, bytes)
      and to == buffer + offset_of(fragments, Card.copy_memory.calls.size)
      and buffer <= to
      and to + bytes <= buffer + size_of(fragments)
  }

  // A packet holds its buffer until its notice, and nothing is copied over it meanwhile.
  claim before Card.copy_memory(_, to, bytes) { (old self).is_free(to, bytes) }
  claim if succeeds and result is :accepted {
    added = @entries[@entries.size - 1]
    added.is_flattened == is_scattered and @buffers.start_of(added.buffer) == buffer
  }

  // Copies stay inside the buffers, and no accepted packet has a byte of its sender's there.
  claim if succeeds and result is :accepted {
    every fragment in fragments {
      every at in 0..Int(fragment.size) { @buffers.leaves_to_senders(fragment.address + at) }
    }
  }

  Shape { size, pieces } = measure(fragments, @buffers)
  if @speed is none { return :link_down }

  is_flattened = pieces > max_chain_size
  descriptors = if is_flattened { 1 } else { pieces }
  lacks_slots = @written - @retired + descriptors > @ring_size
  lacks_buffer = is_flattened and @busy_buffers == @buffers.count
  if @totals.waiting >= @limit.bytes {
    // More bytes on the card can't make up for a slot or a buffer.
    if not lacks_slots and not lacks_buffer { @note_refusal() }
    return :limit_reached
  }

  if lacks_slots { return :ring_full }
  if lacks_buffer { return :buffers_full }

  accepted = @totals.accepted.checked_add(size) else totals_are_full()
  entry = Entry {
    tag,
    size: u16(size),
    descriptors: u8(descriptors),
    is_flattened,
    buffer: proof_only(@next_buffer),
    refusal_ahead: @pass_refusal(),
  }

  if is_flattened {
    proof next_is_free(self)
    address = @buffers.address + u64(@next_buffer) * max_packet_size
    flatten(fragments, address)
    Card.write(@written & (@ring_size - 1), Descriptor { address, size: u16(size), is_last: true })
    @next_buffer = if @next_buffer + 1 == @buffers.count { 0 } else { @next_buffer + 1 }
    @busy_buffers += 1
  } else {
    write_chain(fragments, pieces, @written, @ring_size)
  }

  @written += descriptors
  @entries.push_back(entry)
  @totals.accepted = accepted
  @totals.waiting += size
  :accepted
}

// Whether these bytes are inside the driver's buffers, and clear of those that packets still hold.
spec fn Queue.is_free(self, address: Int, size: Int) -> Bool {
  @buffers.address <= address
    and address + size <= @buffers.start_of(@buffers.count)
    and every entry in @entries.items() {
      not entry.is_flattened
        or address + size <= @buffers.start_of(entry.buffer)
        or address >= @buffers.start_of(entry.buffer + 1)
    }
}

// Whether the link, the ring and the buffers would all let this packet go now.
spec fn Queue.could_send(self, fragments: [Fragment]) -> Bool {
  @speed is not none
    and @written - @retired + chain_size(fragments) <= @ring_size
    and (pieces_of(fragments) <= max_chain_size or @busy_buffers < @buffers.count)
}

// Whether the limit would too.
internal spec fn Queue.has_room_for(self, fragments: [Fragment]) -> Bool {
  @could_send(fragments) and @totals.waiting < @limit.bytes
}

// Whether the flattened packets hold the buffers just before `next`, in order, around the circle.
spec fn has_buffers_in_turn(entries: [Entry], next: Int, count: Int) -> Bool {
  every at, entry in entries {
    end = entry.buffer + entries[at..].count(later => later.is_flattened)
    if entry.is_flattened {
      entry.buffer < count and (end == next or end == next + count)
    }
  }
}

// Buffers are taken and given back in the same order, so if any is free then the next one is.
proof fn next_is_free(queue: Queue) {
  require queue.busy_buffers < queue.buffers.count
  claim every entry in queue.entries.items() {
    if entry.is_flattened { entry.buffer != queue.next_buffer }
  }
}

// Tells the card about every packet that it hasn't heard of, in one notification.
internal fn Queue.announce(edit self) {
  claim @is_announced() and identical(self, Queue { ..old self, announced: @announced })
  claim Card.notify.calls.size == if (old self).is_announced() { 0 } else { 1 }
  claim before Card.notify(count) { count == u16.wrap(old @written) }

  if @announced == @written { return }
  Card.notify(u16.wrap(@written))
  @announced = @written
}
