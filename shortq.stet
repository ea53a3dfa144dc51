// A transmit driver for the card in card.stet.

pub module

part line_driver

import ./account { tags }
import ./card { Card, Progress, RingSize, Speed, max_packet_size }
import ./limit
import ./lines { Lines, idle_card_stays_idle, keeps_card_busy, max_lines }
import ./packet
import ./queue { Queue, no_refusal }

pub type Admission = queue.Admission
pub type BadLine = lines.BadLine
pub type BadPacket = packet.BadPacket
pub type Buffers = packet.Buffers
pub type Cause = account.Cause
pub type Fragment = packet.Fragment
pub type Learning = limit.Learning
pub type LimitBytes = limit.LimitBytes
pub type Line = lines.Line
pub type LineTotals = lines.LineTotals
pub type Notice = account.Notice
pub type Outcome = account.Outcome
pub type Posting = lines.Posting
pub type Totals = account.Totals

pub data Options {
  ring_size: RingSize = 1024,
  learning: Learning = Learning {},

  // How long the card may go without finishing a packet, or interrupting for one that it has
  // finished, before it's reset. That's on top of the time that the largest packet takes on the
  // wire. Allow for a notification and an interrupt to arrive.
  hang_timeout: Duration = 1s,
} where hang_timeout > 0s

// Drives one card, so each of its calls needs the same provider of Card.
pub unique type Driver {
  queue: Queue,
  hang_timeout: Duration,

  // This only changes with the link, and working it out in each poll would cost a division.
  longest_packet: Duration,

  // Poll by this time even if there's no interrupt, since a card that has hung won't raise one.
  pub readonly deadline: MonotonicTime,

  // When the card has to have interrupted by, if a poll has found packets finished before it did.
  interrupt_due: MonotonicTime? = none,
}
  // Between calls, the card has been notified of every packet.
  claim @queue.is_announced()
  claim is_longest_packet(@longest_packet, @queue.speed)
  claim every method { @hang_timeout == old @hang_timeout }

// Only `add` moves `written` on, by one whole chain, and only `announce` shows it to the card.
claim never uses Card.write except [Queue.add]
claim never uses Card.notify except [Queue.announce]
claim never uses Card.copy_memory except [Queue.add]

// A held packet only reaches the queue in its turn.
claim never uses Queue.add except [Driver.send, Lines.hand_over]

// These are all the occasions that end a refusal, as refusals.stet lists them.
claim never uses Queue.forget_refusal except [Queue.complete, Lines.feed, LineDriver.withdraw]

// The card's counts only start again when the queue's do.
claim never uses Card.reset except [Queue.new, Queue.reset]

// Reading the status clears its report of a dry wire, so a second reader would hide starvation.
claim never uses Card.status except [Driver.poll]

// Whether this is the time that the largest packet takes on the wire, rounded up to a microsecond.
spec fn is_longest_packet(time: Duration, speed: Speed?) -> Bool {
  megabits = speed else return time == 0s
  (time.micros() - 1) * megabits < max_packet_size * 8 <= time.micros() * megabits
}

// Whether the card has just been given its full time to finish a packet.
spec fn Driver.is_watching_from(self, now: MonotonicTime) -> Bool {
  @deadline == now + @hang_timeout + @longest_packet
}

// Whether the card has had its full time to interrupt for a packet that it finished.
internal spec fn Driver.is_interrupt_overdue(self, now: MonotonicTime) -> Bool {
  @interrupt_due is some(due) and now >= due
}

internal spec fn Driver.owed(self) -> [u64] { @queue.owed() }

// Resets the card, and takes charge of it.
pub fn Driver.new(now: MonotonicTime, buffers: Buffers, options: Options = Options {}) -> Driver
    uses card.Card {
  claim result.queue.is_set_up_with(options.ring_size, buffers, options.learning)
  claim result.hang_timeout == options.hang_timeout and result.interrupt_due is none
  claim result.totals() == Totals {} and result.limit() == options.learning.min_bytes
  claim Card.reset(options.ring_size) called
  claim every Card.reset returned restart { result.speed() == restart.speed }

  transmit = Queue(options.ring_size, buffers, options.learning)
  Driver {
    longest_packet: longest_packet_at(transmit.speed),
    queue: transmit,
    hang_timeout: options.hang_timeout,
    deadline: now + options.hang_timeout,
  }
}

pub fn Driver.totals(self) -> Totals { @queue.totals }

// No packet is accepted while this many bytes are waiting. Offer it anyway, since the limit can
// only rise once it has refused one.
pub fn Driver.limit(self) -> Int { @queue.limit.bytes }

// The link's speed as of the last poll, or none if it's down.
pub fn Driver.speed(self) -> Speed? { @queue.speed }

// Shows that the code which has it can't wait. A batch that waited would leave its packets without
// a notification meanwhile, and `fill` can't be a `nonblocking fn`, since it takes a function.
pub check NoWait {}

pub fn without_waiting<E>(work: nonblocking fn(NoWait) fails E) fails E { work(NoWait {}) }

// Lends `fill` a function that offers a packet, and then notifies the card once, even if `fill`
// fails. If a packet is accepted, its memory has to stay as it is until its notice, which will have
// the same tag.
pub fn Driver.send<E>(
  edit self,
  now: MonotonicTime,
  _no_wait: NoWait,
  fill: fn(add: fn(tag: u64, fragments: [Fragment]) -> Admission fails BadPacket) fails E,
) fails E uses card.Card {
  claim Card.notify.calls.size <= 1 except [fill]
  claim Card.reset never called except [fill]
  claim @interrupt_due == old @interrupt_due
  claim if old @queue.totals.waiting > 0 or old @queue.speed is none {
    @deadline == old @deadline
  } else {
    @is_watching_from(now)
  }

  @open_batch(now)

  // A closure uses the card that's provided where it's written, whoever calls it. And unlike the
  // queue itself, it can't be swapped or kept.
  fill((tag, fragments) => {
    // An offer is one call of Queue.add and nothing more, so that function's claims are a sender's.
    claim Queue.add.calls.size == 1 and Queue.add(tag: tag, fragments: fragments) called
    claim before Queue.add(found, _, _) { identical(found, old @queue) }
    claim every Queue.add(left, _, _) returned answer {
      succeeds and result == answer and identical(@queue, left)
    }

    claim every Queue.add(left, _, _) failed why { fails why and identical(@queue, left) }
    claim Card.notify never called and Card.reset never called

    @queue.add(tag, fragments)
  }) catch problem {
    @queue.announce()
    fail problem
  }

  @queue.announce()
}

// What a poll resets the card for. If several apply, the first counts. Every packet then gets its
// notice, which says :sent if the card's count covers it, and otherwise fails it with the cause.
// That's the reset's count, unless the row goes by the status.
table Trouble       | cause: Cause      | goes_by_status: Bool {
  // The card can't have reached the count in its status, so no count covers any packet.
  impossible_count  | :bad_count        | false
  changed_link      | :link_change      | false

  // An earlier poll found packets finished, and no interrupt has come by `interrupt_due`. Other
  // polls and new packets can keep the deadline away for good, but they don't move that time.
  overdue_interrupt | :missed_interrupt | false

  // At the deadline, the card has finished none of its packets.
  stuck_at_deadline | :hang             | false

  // At the deadline, it has finished them all. A card that has stopped interrupting would leave the
  // wire idle like this each time. It may be the host that was slow, so no packet fails.
  idle_at_deadline  | :missed_interrupt | true
}

// The trouble that a poll should find, given the card's status.
spec fn Driver.trouble_in(
  self,
  seen: Progress,
  now: MonotonicTime,
  has_interrupted: Bool,
) -> Trouble? {
  if not @queue.is_believable(seen.done) { return :impossible_count }
  if seen.has_link_changed { return :changed_link }
  if not has_interrupted and @is_interrupt_overdue(now) { return :overdue_interrupt }
  if @queue.totals.waiting == 0 or now < @deadline { return none }
  if not @queue.covers(seen.done, 0) { return :stuck_at_deadline }
  if @queue.covers(seen.done, @owed().size - 1) { :idle_at_deadline } else { none }
}

// Appends a notice for each packet that the card has finished with, and resets the card if it needs
// that, returning why. Call it on each interrupt and at the deadline, and then offer more packets.
//
// Say whether the card has interrupted since the last poll, or other polls can hide lost
// interrupts.
pub fn Driver.poll(
  edit self,
  now: MonotonicTime,
  edit notices: List<Notice>,
  has_interrupted: Bool = true,
) -> ignorable Cause? uses card.Card {
  claim terminates
  claim @queue.has_settled(old @queue, notices, old notices)
  claim @queue.has_told_oldest(old @queue, notices, old notices)

  // The card is reset for a trouble alone, so one that works and is in time is left to work.
  claim Card.status.calls.size == 1
  claim Card.reset.calls.size == if result is none { 0 } else { 1 }
  claim if result is not none { Card.reset called and @queue.totals.waiting == 0 }
  claim every Card.status() returned seen {
    match (old self).trouble_in(seen, now, has_interrupted) {
      none => result is none
      some(:impossible_count) => result == :bad_count
      some(:changed_link) => result == :link_change
      some(:stuck_at_deadline) => result == :hang
      some(:overdue_interrupt) | some(:idle_at_deadline) => result == :missed_interrupt
    }
  }

  // Either the status gives the notices and teaches the limit, or the reset gives them. The limit
  // starts over at a new speed.
  claim every Card.status() returned seen {
    if (old self).trouble_in(seen, now, has_interrupted) is none | some(:idle_at_deadline) {
      (old @queue).is_completed_by(seen.done, notices, old notices.size)
        and if @queue.speed == old @queue.speed {
          @queue.has_learned(old @queue, notices.size - old notices.size, seen.ran_dry_at)
        } else {
          @queue.has_followed_link(old @queue)
        }
    } else {
      @queue.has_followed_link(old @queue)
        and every Card.reset returned restart {
          result is some(cause)
            and (old @queue).is_emptied_by(restart.done, cause, notices, old notices.size)
        }
    }
  }

  claim if result is none {
    @queue.has_aged_refusal(old @queue, notices.size - old notices.size)
  }

  // Only a reset changes the speed, so a link that has come back is used again.
  claim if result is none { @queue.speed == old @queue.speed }
  claim every Card.reset returned restart { @queue.speed == restart.speed }

  // Whatever the card does, a poll at the deadline gets a waiting queue moving.
  claim if now >= old @deadline and old @queue.totals.waiting > 0 {
    @queue.totals.waiting < old @queue.totals.waiting
  }

  // A poll that settles nothing leaves a waiting queue's deadline alone, and any other renews it.
  claim if old @queue.totals.waiting > 0 and notices.size == old notices.size {
    @deadline == old @deadline
  } else {
    @is_watching_from(now)
  }

  // Only an interrupt or a reset ends the wait for an interrupt, and nothing puts it off.
  claim if has_interrupted or result is not none {
    @interrupt_due is none
  } else if old @interrupt_due is none and notices.size > old notices.size {
    @interrupt_due == @deadline
  } else {
    @interrupt_due == old @interrupt_due
  }

  progress = Card.status()
  if has_interrupted { @interrupt_due = none }
  trouble = @diagnose(progress, now)
  if trouble is some(found) and not found.goes_by_status {
    return @recover(now, found.cause, edit notices)
  }

  has_moved = @queue.complete(now, progress, edit notices)
  if trouble is some(found) { return @recover(now, found.cause, edit notices) }

  if has_moved or @is_idle() { @restart_watchdog(now) }
  if has_moved and not has_interrupted and @interrupt_due is none { @interrupt_due = @deadline }
  none
}

fn Driver.diagnose(self, progress: Progress, now: MonotonicTime) -> Trouble? {
  claim result == @trouble_in(progress, now, has_interrupted: false)

  if not @queue.is_possible(progress.done) { return :impossible_count }
  if progress.has_link_changed { return :changed_link }
  if @interrupt_due is some(due) and now >= due { return :overdue_interrupt }
  if now < @deadline or @is_idle() { return none }
  if not @queue.has_finished_any(progress.done) { return :stuck_at_deadline }
  if @queue.has_finished_all(progress.done) { :idle_at_deadline } else { none }
}

// Stops the card, and appends a notice for every packet that's still owed one.
pub fn Driver.stop(take self, edit notices: List<Notice>) -> ignorable Totals uses card.Card {
  claim terminates
  claim notices.size == old notices.size + (old self).queue.owed().size
  claim (old self).queue.is_named_by(notices, old notices)
  claim tags(notices) == tags(old notices) + (old self).owed()
  claim result.waiting == 0 and result.accepted == result.completed + result.failed
  claim result.follows((old self).totals(), notices, old notices)
  claim Card.reset.calls.size == 1
  claim every Card.reset returned restart {
    (old self).queue.is_emptied_by(restart.done, :stopped, notices, old notices.size)
  }

  @queue.reset(:stopped, edit notices)
  @queue.totals
}

// Only a card that has no work yet gets more time, or a steady sender could hide a hang. And with
// the link down, the deadline has to come, in case the link's interrupt is lost.
fn Driver.open_batch(edit self, now: MonotonicTime) {
  if @is_idle() and @speed() is not none { @restart_watchdog(now) }
}

fn Driver.recover(
  edit self,
  now: MonotonicTime,
  cause: Cause,
  edit notices: List<Notice>,
) -> Cause {
  @queue.reset(cause, edit notices)
  @longest_packet = longest_packet_at(@queue.speed)
  @interrupt_due = none
  @restart_watchdog(now)
  cause
}

fn Driver.restart_watchdog(edit self, now: MonotonicTime) {
  @deadline = now + @hang_timeout + @longest_packet
}

// How long the largest packet takes on the wire. Nothing is sent while the link is down.
fn longest_packet_at(speed: Speed?) -> Duration {
  claim is_longest_packet(result, speed)

  if speed is some(megabits) { (max_packet_size * 8).ceil_div(megabits) * 1us } else { 0s }
}

fn Driver.is_idle(self) -> Bool { @queue.totals.waiting == 0 }
