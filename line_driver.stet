// A driver that holds the packets which the card can't take yet, and sends urgent ones first.

part of shortq

// Drives one card, as a Driver does, so each of its calls needs the same provider of Card.
pub unique type LineDriver { driver: Driver, lines: Lines }
  claim @lines.is_feeding(@driver.queue)

  // Between calls, a packet is only held if the card can't take the one whose turn it is.
  claim @lines.is_held_up_by(@driver.queue)

// How many packets with this tag are still owed a notice, whether they're held or the card's.
internal spec fn LineDriver.owes(self, tag: u64) -> Int {
  @driver.owed().count_of(tag) + @lines.count_of(tag)
}

// Resets the card, and takes charge of it. The lines are numbered from 0, most urgent first.
pub fn LineDriver.new(
  now: MonotonicTime,
  buffers: Buffers,
  lines: [Line],
  options: Options = Options {},
) -> LineDriver uses card.Card {
  require 1 <= lines.size <= max_lines
  claim result.lines.is_new_with(lines) and every tag: u64 { result.owes(tag) == 0 }
  claim result.driver.queue.is_set_up_with(options.ring_size, buffers, options.learning)
  claim result.driver.hang_timeout == options.hang_timeout

  LineDriver { driver: Driver(now, buffers, options), lines: Lines(lines, buffers) }
}

// The sums over the lines.
pub fn LineDriver.totals(self) -> Totals { @lines.totals() }

pub fn LineDriver.line_totals(self, line: Int) -> LineTotals fails BadLine {
  @lines.totals_of(line)
}

// No packet is handed to the card while it has this many bytes.
pub fn LineDriver.limit(self) -> Int { @driver.limit() }

// The link's speed as of the last poll, or none if it's down.
pub fn LineDriver.speed(self) -> Speed? { @driver.speed() }

// Poll by this time even if there's no interrupt, since a card that has hung won't raise one.
pub fn LineDriver.deadline(self) -> MonotonicTime { @driver.deadline }

// Lends `fill` a function that posts a packet to a line, and then notifies the card once, even if
// `fill` fails. If a packet is accepted, its list of fragments may be reused, but their memory has
// to stay as it is until its notice.
pub fn LineDriver.send<E>(
  edit self,
  now: MonotonicTime,
  _no_wait: NoWait,
  fill: fn(
    post: fn(line: Int, tag: u64, fragments: [Fragment]) -> Posting fails BadLine | BadPacket,
  ) fails E,
) fails E uses card.Card {
  claim Card.notify.calls.size <= 1 except [fill]
  claim Card.reset never called except [fill]
  claim @driver.interrupt_due == old @driver.interrupt_due
  claim if old @driver.queue.totals.waiting > 0 or old @driver.queue.speed is none {
    @driver.deadline == old @driver.deadline
  } else {
    @driver.is_watching_from(now)
  }

  @driver.open_batch(now)
  fill(
    (line, tag, fragments) => @lines.post(edit @driver.queue, now, line, tag, fragments)
  ) catch problem {
    @driver.queue.announce()
    fail problem
  }

  @driver.queue.announce()
}

// Polls the card as a Driver does, and fails the packets that have been held too long. Then it
// hands the card those that it can take, for one notification.
pub fn LineDriver.poll(
  edit self,
  now: MonotonicTime,
  edit notices: List<Notice>,
  has_interrupted: Bool = true,
) -> ignorable Cause? uses card.Card {
  claim terminates
  claim Card.notify.calls.size <= 1
  claim Card.reset.calls.size == if result is none { 0 } else { 1 }

  claim @totals().follows((old self).totals(), notices, old notices)

  // No notice is lost, made up or given twice.
  claim every tag: u64 {
    tags(notices).count_of(tag) + @owes(tag)
      == tags(old notices).count_of(tag) + (old self).owes(tag)
  }

  // With the link up, a host that only polls is never left waiting for a held packet.
  claim if now >= (old self).deadline()
      and (old self).totals().waiting > 0
      and (old self).speed() is not none {
    notices.size > old notices.size
  }

  // If the wire runs dry after the last packet that there is, the limit isn't to blame.
  claim if @lines.holds_nothing() { @driver.queue.standing_refusal == no_refusal }

  // The card's packets fare just as a Driver's do, and then come the packets that have expired.
  // Neither expiring nor feeding moves the deadline, and an idle card has its full time.
  claim Driver.poll.calls.size == 1
  claim before Driver.poll(found, time, earlier, said) {
    identical(found, old @driver)
      and time == now
      and earlier == old notices
      and said == has_interrupted
  }

  claim every Driver.poll(left, _, told, _) returned cause {
    result == cause
      and notices == told + (old @lines).notices_of(:expiry(now))
      and @driver.deadline == left.deadline
      and @driver.interrupt_due == left.interrupt_due
      and (not left.is_idle() or @driver.is_watching_from(now))
  }

  proof keeps_card_busy(@lines, @driver.queue)
  first = notices.size
  cause = @driver.poll(now, edit notices, has_interrupted)
  proof counts_match(tags(notices), @driver.owed(), tags(old notices), (old @driver).owed())
  @lines.settle(notices[first..])
  @lines.remove(:expiry(now), edit notices)

  // If the card has nothing, that poll has just renewed its deadline.
  @lines.feed(edit @driver.queue)
  @driver.queue.announce()
  cause
}

// Fails each held packet whose tag is from `first` to `last`, by line and oldest first, and returns
// how many there were. Those that the card has can't be taken back, and get their notices as usual.
pub fn LineDriver.withdraw(
  edit self,
  first: u64,
  last: u64,
  edit notices: List<Notice>,
) -> ignorable Int uses card.Card {
  claim terminates
  claim Card.notify.calls.size <= 1 and Card.reset never called and Card.status never called
  claim @deadline() == (old self).deadline() and @driver.interrupt_due == old @driver.interrupt_due

  claim notices == old notices + (old @lines).notices_of(:withdrawal(first, last))
  claim result == notices.size - old notices.size
  claim @totals().follows((old self).totals(), notices, old notices)

  // No notice is lost, made up or given twice.
  claim every tag: u64 {
    tags(notices).count_of(tag) + @owes(tag)
      == tags(old notices).count_of(tag) + (old self).owes(tag)
  }

  // Nothing in the range is left to be sent but what the card had, and no other tag gets a notice.
  claim every tag: u64 {
    if first <= tag <= last {
      @lines.count_of(tag) == 0
        and @driver.owed().count_of(tag) == (old @driver).owed().count_of(tag)
    } else {
      tags(notices).count_of(tag) == tags(old notices).count_of(tag)
    }
  }

  // The deadline stands, so an idle card that was handed a packet could seem to have hung.
  claim if (old @driver).is_idle() { @driver.is_idle() }

  // If the wire runs dry after the last packet that there is, the limit isn't to blame.
  claim if @lines.holds_nothing() { @driver.queue.standing_refusal == no_refusal }

  // The other packets keep their places and their ages, until their turn comes.
  claim Lines.feed.calls.size == 1
  claim before Lines.feed(found, transmit) {
    found.is_left_by(:withdrawal(first, last), old @lines)
      and transmit.has_only_forgotten_refusal(old @driver.queue)
  }

  claim every Lines.feed(left, _) returned _ { identical(@lines, left) }

  earlier = notices.size
  @lines.remove(:withdrawal(first, last), edit notices)
  proof idle_card_stays_idle(old @lines, @lines, :withdrawal(first, last), @driver.queue)

  // If the limit still stops a packet, feeding finds that out again.
  @driver.queue.forget_refusal()

  // A packet that was waiting for the ring or a buffer may have held up others that fit.
  @lines.feed(edit @driver.queue)
  @driver.queue.announce()
  notices.size - earlier
}

// Stops the card, and appends a notice for each of its packets, and then for each that's held.
pub fn LineDriver.stop(take self, edit notices: List<Notice>) -> ignorable Totals uses card.Card {
  claim terminates
  claim Card.write never called and Card.notify never called
  claim Driver.stop.calls.size == 1
  claim before Driver.stop(found, earlier) {
    identical(found, old @driver) and earlier == old notices
  }

  claim every Driver.stop(_, told) returned _ { notices == told + (old @lines).notices_of(:stop) }
  claim every tag: u64 {
    tags(notices).count_of(tag) == tags(old notices).count_of(tag) + (old self).owes(tag)
  }

  claim result.follows((old self).totals(), notices, old notices)
  claim result.waiting == 0 and result.accepted == result.completed + result.failed

  first = notices.size
  (take @driver).stop(edit notices)
  @lines.settle(notices[first..])
  @lines.remove(:stop, edit notices)
  @lines.totals()
}

proof fn counts_match(told: [u64], owed: [u64], told_before: [u64], owed_before: [u64]) {
  require told + owed == told_before + owed_before
  claim every tag: u64 {
    told.count_of(tag) + owed.count_of(tag) == told_before.count_of(tag) + owed_before.count_of(tag)
  }
}
