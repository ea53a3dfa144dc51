// Runs the driver beside a plain list of what's waiting, which goes by what the wire really
// carried, and which learns a limit of its own.

import random
import ../card { Card }
import ../shortq { Admission, Cause, Fragment, Learning, Notice, Options, Outcome, Totals }
import ../simulated { Fault }
import ./polling { Polling }
import ./rig { Link, PieceSize, Pieces, Rig, buffers, contents, packet }

type Step =
  | send(List<Pieces>)
  | send_bad_address(Pieces)
  | wait(u8)
  | poll(Bool)
  | wait_and_poll
  | change_link(Link)
  | break_card(Fault)

const ring_size = 16
const patience = 200us
const options = Options { ring_size, learning: Learning { patience }, hang_timeout: 1ms }

data Waiting {
  tag: u64,
  bytes: List<u8>,
  pieces: Int,

  // What was waiting when the limit alone last refused the packet that would have followed this
  // one.
  backlog_at_refusal: Int? = none,
}

// `stretch` counts the times that the wire had stood still before this poll.
data BusyPoll { time: MonotonicTime, taken: Int, stretch: Int }

data Model {
  waiting: List<Waiting> = [],
  totals: Totals = Totals {},

  // The speed that the link has, and the one that the driver has had a chance to see.
  true_speed: Int? = 1000,
  known_speed: Int? = 1000,
  has_link_changed: Bool = false,
  fault: Fault? = none,
  last_moved: MonotonicTime,

  // The first poll that found a packet gone since the last interrupt or reset.
  unheard_since: MonotonicTime? = none,

  // How many of the card's captured packets have been accounted for.
  seen: Int = 0,

  // How many descriptors the wire has carried since the last reset.
  slots_carried: Int = 0,
  limit: Int = 1,
  polls_with_slack: List<BusyPoll> = [],
  stretch: Int = 0,
}

fn slots(pieces: Int) -> Int {
  if pieces > 8 { 1 } else { pieces }
}

fn Model.admission(self, pieces: Int) -> Admission {
  if @known_speed is none { return :link_down }
  if @waiting.sum(one => one.bytes.size) >= @limit { return :limit_reached }
  @admission_with_no_limit(pieces)
}

fn Model.admission_with_no_limit(self, pieces: Int) -> Admission {
  if @waiting.sum(one => slots(one.pieces)) + slots(pieces) > ring_size { return :ring_full }
  if pieces > 8 and @waiting.count(one => one.pieces > 8) == 3 { return :buffers_full }
  :accepted
}

fn Model.send(edit self, edit rig: Rig, packets: [List<Fragment>]) {
  var tag = rig.next_tag, expected = List<Admission>()
  for fragments in packets {
    pieces = fragments.count(fragment => fragment.size > 0)
    answer = @admission(pieces)
    expected.push(answer)
    if answer is :limit_reached and @admission_with_no_limit(pieces) is :accepted {
      @waiting[@waiting.size - 1].backlog_at_refusal = @waiting.sum(one => one.bytes.size)
    }

    if answer is not :accepted { continue }
    if @waiting.is_empty() { @last_moved = rig.card.now() }
    @waiting.push(Waiting { tag, bytes: contents(fragments), pieces })
    @totals.accepted += contents(fragments).size
    tag += 1
  }

  notifications = rig.card.notifications
  expect rig.send(packets) == expected
  expect rig.card.notifications == notifications + Int(expected.has(:accepted))
}

fn Model.reason_to_reset(self, now: MonotonicTime, carried: Int) -> Cause? {
  if @fault is :wrong_count(_) { return :bad_count }
  if @has_link_changed { return :link_change }
  if @is_silent(now) { return :missed_interrupt }
  if @waiting.is_empty() or now < @hangs_at() { return none }
  if carried == 0 { :hang } else if carried == @waiting.size { :missed_interrupt } else { none }
}

fn Model.is_silent(self, now: MonotonicTime) -> Bool {
  @unheard_since is some(time) and now >= time + @allowance()
}

fn Model.hangs_at(self) -> MonotonicTime { @last_moved + @allowance() }

fn Model.allowance(self) -> Duration {
  speed = @known_speed else panic("nothing is sent on a link that's down")
  1ms + (9216 * 8).ceil_div(speed) * 1us
}

fn busy_time(polls: [BusyPoll]) -> Duration {
  var total = 0s
  for run in polls.chunks_by(poll => poll.stretch) { total += run[run.size - 1].time - run[0].time }
  total
}

// Applies README's "How it learns" to a poll that finds the oldest `count` packets gone.
fn Model.learn(edit self, rig: Rig, count: Int) {
  // Reading the status clears part of it, so this reads a copy's.
  var card = copy rig.card
  ran_dry_at = with Card = edit card { Card.status().ran_dry_at }

  // A sender that has had room since its refusal, and has added nothing, has given up.
  if count > 0 and @waiting.sum(one => one.bytes.size) < @limit {
    @waiting[@waiting.size - 1].backlog_at_refusal = none
  }

  gone = copy @waiting[..count]
  for one in gone {
    @slots_carried += slots(one.pieces)
    if ran_dry_at == u16.wrap(@slots_carried) and one.backlog_at_refusal is some(backlog) {
      @limit = max(@limit, backlog * 5 / 4 + 1)
      @polls_with_slack.clear()
    }
  }

  if ran_dry_at is not none { @stretch += 1 }
  if count == 0 or ran_dry_at is not none { return }
  taken = gone.sum(one => one.bytes.size)
  @polls_with_slack.push(BusyPoll { time: card.now(), taken, stretch: @stretch })
  slack = @polls_with_slack.map(poll => @limit - poll.taken).sorted()[0]
  if slack <= 0 {
    @polls_with_slack.clear()
  } else if busy_time(@polls_with_slack) >= patience {
    @limit -= slack / 2
    @polls_with_slack.clear()
  }
}

fn Model.poll(edit self, edit rig: Rig, has_interrupted: Bool) {
  carried = copy rig.card.captured[@seen..]
  @seen += carried.size
  expect carried == @waiting.first_items(carried.size).map(one => one.bytes)

  if not carried.is_empty() { @unheard_since = @unheard_since else rig.card.now() }
  if has_interrupted { @unheard_since = none }
  cause = @reason_to_reset(rig.card.now(), carried.size)
  if cause is none or (cause == :missed_interrupt and not @is_silent(rig.card.now())) {
    @learn(rig, carried.size)
  }

  var expected = List<Notice>()
  if cause != :bad_count {
    for _ in carried { expected.push(@settle_oldest(:sent)) }
  }

  if cause is some(reason) {
    while not @waiting.is_empty() { expected.push(@settle_oldest(:failed(reason))) }
    if @true_speed != @known_speed { (@limit, @polls_with_slack) = (1, []) }
    (@known_speed, @has_link_changed, @fault, @slots_carried) = (@true_speed, false, none, 0)
    @unheard_since = none
    @stretch += 1
  }

  if not carried.is_empty() { @last_moved = rig.card.now() }
  rig.notices.clear()
  expect rig.poll(has_interrupted) == cause
  expect rig.notices == expected

  // A host that polls at each deadline would spin if this one had passed already.
  expect rig.driver.deadline > rig.card.now()
}

fn Model.settle_oldest(edit self, outcome: Outcome) -> Notice {
  Waiting { tag, bytes, .. } = @waiting.remove(0)
  if outcome is :sent { @totals.completed += bytes.size } else { @totals.failed += bytes.size }
  Notice { tag, size: bytes.size, outcome }
}

fn Model.perform(edit self, edit rig: Rig, step: Step) {
  match step {
    :send(batch) => {
      var packets = List<List<Fragment>>()
      for at, pieces in batch {
        start = (Int(rig.next_tag) + at) * 13 % 20_000
        packets.push(packet(pieces.map(size => Int(size)) + [1], start))
      }

      @send(edit rig, packets)
    }
    :send_bad_address(pieces) => {
      fragments =
        packet(pieces.map(size => Int(size))) + [Fragment { address: buffers.address, size: 1 }]

      untouched = copy rig.card
      expect rig.send([fragments]) fails :bad_address
      expect rig.card == untouched
    }
    :wait(micros) => _ = rig.card.wait(Int(micros) * 1us)
    :poll(has_interrupted) => @poll(edit rig, has_interrupted)
    :wait_and_poll => {
      has_interrupted = rig.card.wait(max(rig.driver.deadline - rig.card.now(), 0s))
      @poll(edit rig, has_interrupted)
    }
    :change_link(link) => {
      @true_speed = link.speed
      @has_link_changed = true
      rig.card.change_link(link.speed)
    }
    :break_card(fault) => if @fault is none {
      // No driver could see through a wrong count that's believable, so this one is just too high.
      wrong: Fault = if fault is :wrong_count(_) { :wrong_count(0xffff) } else { fault }
      @fault = wrong
      rig.card.inject(wrong)
    }
  }

  expect rig.driver.totals() == Totals { ..@totals, waiting: @waiting.sum(one => one.bytes.size) }
  expect rig.driver.limit() == @limit
  if not @waiting.is_empty() { expect rig.driver.deadline == @hangs_at() }
}

fn agrees_with_model(steps: [Step]) {
  var rig = Rig(options)
  var model = Model { last_moved: rig.card.now() }
  for step in steps { model.perform(edit rig, step) }

  // Whatever has happened, every packet is settled, and a new one goes once the link is back.
  while not model.waiting.is_empty() { model.perform(edit rig, :wait_and_poll) }
  for step in [Step.change_link(:fast), :wait_and_poll, :send([[59]]), :wait_and_poll] {
    model.perform(edit rig, step)
  }

  expect rig.outcomes() == [:sent]
}

test "the driver agrees with a plain list" (steps: List<Step>) { agrees_with_model(steps) }

// Faults are rare here, so that the limit has time to grow and the ring and the buffers fill up.
fn likely_step(edit rng: random.Rng) -> Step {
  match rng.below(200) {
    0 => :change_link(Link.all[rng.below(3)])
    1 => :change_link(:fast)
    2 => {
      faults = [Fault.stuck_transmitter, :lost_notifications, :lost_interrupts, :wrong_count(0)]
      :break_card(faults[rng.below(4)])
    }
    3..=29 => :wait(u8(rng.below(60)))
    30..=59 => :poll(rng.below(4) == 0)
    60..=99 => :wait_and_poll
    100..=104 => :send_bad_address(Pieces(List.filled(rng.below(13), PieceSize(10))))
    else => :send(List.filled_by(rng.below(8), _ => {
      Pieces(List.filled_by(rng.below(13), _ => PieceSize(rng.below(4) * rng.below(20))))
    }))
  }
}

test "the driver agrees with a plain list over a long run" (seed: u32) {
  var rng = random.new(seed)
  agrees_with_model(List.filled_by(500, _ => likely_step(edit rng)))
}
