// How held packets fail: by expiry, by a withdrawal or at a stop.

part of lines

// A withdrawal has its first and last tags.
internal type Removal = expiry(MonotonicTime) | withdrawal(u64, u64) | stop

// Which of a line's packets a removal takes, and which it keeps.
spec fn Line.takes(self, packets: [Held], removal: Removal) -> [Held] {
  match removal {
    :expiry(now) => packets[..@count_due(packets, now)]
    :withdrawal(first, last) => packets.filter(packet => packet.tag >= first and packet.tag <= last)
    :stop => packets
  }
}

spec fn Line.keeps(self, packets: [Held], removal: Removal) -> [Held] {
  match removal {
    :expiry(now) => packets[@count_due(packets, now)..]
    :withdrawal(first, last) => packets.filter(packet => packet.tag < first or packet.tag > last)
    :stop => []
  }
}

// How many of a line's packets come before the first that hasn't waited its longest.
spec fn Line.count_due(self, packets: [Held], now: MonotonicTime) -> Int {
  packets.find_where(packet => not @is_due(packet, now)) else packets.size
}

spec fn Line.is_due(self, packet: Held, now: MonotonicTime) -> Bool {
  @longest_wait is some(wait) and now - packet.posted_at >= wait
}

spec fn failures(packets: [Held], removal: Removal) -> [Notice] {
  cause: Cause = match removal {
    :expiry(_) => :expired
    :withdrawal(_, _) => :withdrawn
    :stop => :stopped
  }

  packets.map(packet => Notice { tag: packet.tag, size: packet.size, outcome: :failed(cause) })
}

spec fn WaitingLine.notices_of(self, removal: Removal) -> [Notice] {
  failures(@setup.takes(@held.items(), removal), removal)
}

internal spec fn Lines.notices_of(self, removal: Removal) -> [Notice] {
  @lines.flat_map(line => line.notices_of(removal))
}

// Whether just the packets that it takes have gone, and their bytes have failed in their own line.
spec fn WaitingLine.is_left_by(self, removal: Removal, before: WaitingLine) -> Bool {
  @setup == before.setup
    and identical(@held.items(), @setup.keeps(before.held.items(), removal))
    and @totals.has_failed(before.totals, before.notices_of(removal))
}

internal spec fn Lines.is_left_by(self, removal: Removal, before: Lines) -> Bool {
  @lines.size == before.lines.size
    and every number, line in @lines { line.is_left_by(removal, before.lines[number]) }
}

// Whether these notices are all failures, and just their bytes have gone from held to failed.
spec fn LineTotals.has_failed(self, before: LineTotals, notices: [Notice]) -> Bool {
  bytes = failed_bytes(notices)
  sent_bytes(notices) == 0
    and @accepted == before.accepted
    and @completed == before.completed
    and @failed == before.failed + bytes
    and @waiting == before.waiting - bytes
    and @held == before.held - bytes
}

// Fails the held packets that a removal takes, by line and oldest first.
internal fn Lines.remove(edit self, removal: Removal, edit notices: List<Notice>) {
  claim @is_left_by(removal, old self) and @handed_sizes() == (old self).handed_sizes()
  claim notices == old notices + (old self).notices_of(removal)
  claim @follows(old self, notices, old notices)

  // There's one new notice for each packet that has left the lines, and no other.
  claim every tag: u64 {
    tags(notices).count_of(tag) + @count_of(tag)
      == tags(old notices).count_of(tag) + (old self).count_of(tag)
  } by {
    loses_no_tag(old @lines, @lines, removal, tag)
  }

  claim every tag: u64 {
    if removal is :withdrawal(first, last) {
      @count_of(tag) == if first <= tag <= last { 0 } else { (old self).count_of(tag) }
    }
  } by {
    if removal is :withdrawal(first, last) {
      withdraws_just_the_range(old self, self, first, last, tag)
    }
  }

  claim if removal is :stop {
    @holds_nothing() and every tag: u64 { @count_of(tag) == 0 }
  }

  claim if removal is :stop and @handed_sizes().size == 0 { @totals().waiting == 0 } by {
    prove every line in @lines { line.totals.waiting == 0 }
  }

  for number, edit line in @lines {
    invariant every at in 0..number { @lines[at].is_left_by(removal, (old @lines)[at]) }
    invariant notices
      == old notices + (old @lines)[..number].flat_map(one => one.notices_of(removal))

    line.remove(removal, edit notices)
  }
}

fn WaitingLine.remove(edit self, removal: Removal, edit notices: List<Notice>) {
  claim never panics
  claim @is_left_by(removal, old self) and notices == old notices + (old self).notices_of(removal)

  match removal {
    :expiry(now) => @expire(now, edit notices)
    :withdrawal(first, last) => @withdraw(first, last, edit notices)
    :stop => @stop(edit notices)
  }
}

// Fails packets from the oldest on, until one hasn't been held for the longest wait.
fn WaitingLine.expire(edit self, now: MonotonicTime, edit notices: List<Notice>) {
  spec removal = Removal.expiry(now)
  claim @is_left_by(removal, old self) and notices == old notices + (old self).notices_of(removal)

  wait = @setup.longest_wait else return
  spec all = @held.items()
  while @held.first() is some(first) and now - first.posted_at >= wait {
    spec seen = all.size - @held.size

    invariant seen >= 0 and identical(@held.items(), all[seen..])
    invariant every packet in all[..seen] { now - packet.posted_at >= wait }
    invariant notices == old notices + failures(all[..seen], removal)
    invariant @totals.has_failed(old @totals, failures(all[..seen], removal))
    decreases @held.size

    packet = @held.pop_front() else panic("the line has a first packet")
    @totals.fail_held(packet, :expired, edit notices)
  }

  prove @setup.count_due(all, now) == all.size - @held.size
}

fn WaitingLine.withdraw(edit self, first: u64, last: u64, edit notices: List<Notice>) {
  spec removal = Removal.withdrawal(first, last)
  claim @is_left_by(removal, old self) and notices == old notices + (old self).notices_of(removal)

  // Each packet leaves the back once, so those that rejoin at the front end up in the same order.
  // Going the other way, as `retain` does, would stop a post's `push_back` from being inlined.
  earlier = notices.size
  count = @held.size
  spec all = @held.items()
  for done in 0..count {
    spec seen = all[count - done..]
    spec failed = failures(@setup.takes(seen, removal), removal)

    invariant identical(@held.items(), @setup.keeps(seen, removal) + all[..count - done])
    invariant notices == old notices + failed.reversed()
    invariant @totals.held == bytes_of(@held.items())
    invariant @totals.has_failed(old @totals, failed)

    packet = @held.pop_back() else panic("the line has a packet for each pass")
    if first <= packet.tag <= last {
      @totals.fail_held(packet, :withdrawn, edit notices)
    } else {
      @held.push_front(packet)
    }
  }

  notices[earlier..].reverse()
}

fn WaitingLine.stop(edit self, edit notices: List<Notice>) {
  claim @is_left_by(:stop, old self) and notices == old notices + (old self).notices_of(:stop)

  while @held.pop_front() is some(packet) { @totals.fail_held(packet, :stopped, edit notices) }
}

// Tells the sender of a packet that has left its line without reaching the card.
fn LineTotals.fail_held(edit self, packet: Held, cause: Cause, edit notices: List<Notice>) {
  @held -= packet.size
  @settle(packet.size, :failed(cause))
  notices.push(Notice { tag: packet.tag, size: packet.size, outcome: :failed(cause) })
}

proof fn loses_no_tag(before: [WaitingLine], after: [WaitingLine], removal: Removal, tag: u64) {
  require after.size == before.size
  require every number, line in after { line.is_left_by(removal, before[number]) }
  claim tags(before.flat_map(line => line.notices_of(removal))).count_of(tag)
      + after.sum(line => line.tags().count_of(tag))
    == before.sum(line => line.tags().count_of(tag))

  if before.last() is some(line) {
    loses_no_tag(before[..before.size - 1], after[..after.size - 1], removal, tag)
    splits_tags(line.setup, line.held.items(), removal, tag)
  }
}

proof fn splits_tags(setup: Line, packets: [Held], removal: Removal, tag: u64) {
  claim tags(failures(setup.takes(packets, removal), removal)).count_of(tag)
      + setup.keeps(packets, removal).map(packet => packet.tag).count_of(tag)
    == packets.map(packet => packet.tag).count_of(tag)
}

proof fn withdraws_just_the_range(before: Lines, after: Lines, first: u64, last: u64, tag: u64) {
  require after.is_left_by(:withdrawal(first, last), before)
  claim after.count_of(tag) == if first <= tag <= last { 0 } else { before.count_of(tag) }

  prove every number, line in after.lines {
    line.tags().count_of(tag)
      == if first <= tag <= last { 0 } else { before.lines[number].tags().count_of(tag) }
  } by {
    counts_kept(line.setup, before.lines[number].held.items(), first, last, tag)
  }
}

proof fn counts_kept(setup: Line, packets: [Held], first: u64, last: u64, tag: u64) {
  claim setup.keeps(packets, :withdrawal(first, last)).map(packet => packet.tag).count_of(tag)
    == if first <= tag <= last { 0 } else { packets.map(packet => packet.tag).count_of(tag) }
}

// An empty queue only holds packets up while the link is down, and no removal changes that.
internal proof fn idle_card_stays_idle(
  before: Lines,
  after: Lines,
  removal: Removal,
  queue: Queue,
) {
  require before.is_held_up_by(queue) and after.is_left_by(removal, before)
  claim if queue.totals.waiting == 0 { after.is_held_up_by(queue) }

  if before.turn() is some(number) { prove before.is_turn_of(number) }
}
