// Runs a driver with lines beside a host that does the same by hand, with one plain list and direct
// offers to a card of its own. model.tests checks those offers in their turn.

import random
import ../card { Card }
import ../shortq {
  Cause, Fragment, Learning, Line, LineTotals, Notice, Options, Posting, Totals, forget_refusal,
  without_waiting,
}
import ../simulated { Fault }
import ./line_rig { LineRig, Post, ended }
import ./polling { Polling }
import ./rig { Link, PieceSize, Pieces, Rig }

type LineNumber = Int where 0 <= it <= 2

// A batch's time is this many microseconds behind the clock.
type Lag = u8

// A tag, as a count back from the next one to be given, since recent packets are those still held.
type Recent = Int where 0 <= it <= 15

type Step =
  | send(Lag, List<(LineNumber, Pieces)>)
  | send_bad(LineNumber)
  | withdraw(Recent, Recent)
  | wait(u8)
  | poll(Bool)
  | wait_and_poll
  | change_link(Link)
  | break_card(Fault)

const options = Options { ring_size: 16, learning: Learning { patience: 200us }, hang_timeout: 1ms }

const lines = [
  Line { capacity: 9216, longest_wait: 150us },
  Line { capacity: 12_000 },
  Line { capacity: 10_000, longest_wait: 1500us },
]

// A packet's tag is its place in the model's list, which keeps every one that was accepted.
type Stage = held | handed | sent | failed
data Packet { post: Post, posted_at: MonotonicTime, stage: Stage = :held }

fn size(post: Post) -> Int { post.fragments.sum(fragment => Int(fragment.size)) }

data Model { rig: Rig, packets: List<Packet> = [] }

fn Model.bytes(self, line: Int, stages: [Stage]) -> Int {
  @packets.sum(one => if one.post.line == line and stages.has(one.stage) {
    size(one.post)
  } else {
    0
  })
}

// By line, and oldest first.
fn held_in_turn(packets: [Packet]) -> List<Packet> {
  packets.filter(one => one.stage is :held).sorted_by(one => (one.post.line, one.post.tag))
}

fn feed(edit packets: List<Packet>, offer: fn(Post) -> Bool) {
  for one in held_in_turn(packets) {
    if not offer(one.post) { return }
    packets[Int(one.post.tag)].stage = :handed
  }
}

// Returns the posts with their tags, and the answers that they should get.
fn Model.send(
  edit self,
  now: MonotonicTime,
  batch: [(LineNumber, Pieces)],
) -> List<(Post, Posting)> {
  var answers = List<(Post, Posting)>()
  with Card = edit @rig.card {
    without_waiting(no_wait => @rig.driver.send(now, no_wait, add => {
      for (line, pieces) in batch {
        post = Post(line, tag: @packets.size, pieces.map(piece => Int(piece)) + [1])
        held = @packets.filter(one => one.post.line == line and one.stage is :held)
        if held.sum(one => size(one.post)) + size(post) > lines[line].capacity {
          answers.push((post, :line_full))
          continue
        }

        answers.push((post, :accepted))
        @packets.push(Packet { post, posted_at: now })
        feed(edit @packets, next => add(next.tag, next.fragments) is :accepted)
      }
    }))
  }

  answers
}

fn Model.fail_held(edit self, one: Packet, cause: Cause) {
  @packets[Int(one.post.tag)].stage = :failed
  @rig.notices.push(Notice { tag: one.post.tag, size: size(one.post), outcome: :failed(cause) })
}

fn Model.poll(edit self, has_interrupted: Bool) -> Cause? {
  now = @rig.card.now()
  cause = @rig.poll(has_interrupted)
  for notice in @rig.notices {
    @packets[Int(notice.tag)].stage = if notice.outcome is :sent { :sent } else { :failed }
  }

  for number, line in lines {
    wait = line.longest_wait else continue
    for one in held_in_turn(@packets).filter(held => held.post.line == number) {
      if one.posted_at + wait > now { break }
      @fail_held(one, :expired)
    }
  }

  @offer_held()
  if not @packets.any(one => one.stage is :held) { forget_refusal(edit @rig.driver) }
  cause
}

fn Model.withdraw(edit self, first: u64, last: u64) -> Int {
  asked_for = held_in_turn(@packets).filter(one => one.post.tag >= first and one.post.tag <= last)
  for one in asked_for { @fail_held(one, :withdrawn) }

  // A refusal only stands if it's repeated, since its packet may have gone.
  forget_refusal(edit @rig.driver)

  // Even an empty batch would move an idle card's deadline, and a withdrawal mustn't.
  if @packets.any(one => one.stage is :held) { @offer_held() }
  asked_for.size
}

fn Model.offer_held(edit self) {
  now = @rig.card.now()
  with Card = edit @rig.card {
    without_waiting(no_wait => @rig.driver.send(now, no_wait, add => {
      feed(edit @packets, next => add(next.tag, next.fragments) is :accepted)
    }))
  }
}

fn Model.perform(edit self, edit rig: LineRig, step: Step) {
  match step {
    :send(lag, batch) => {
      now = rig.card.now() - Int(lag) * 1us
      expected = @send(now, batch)
      expect rig.send_at(now, expected.map(pair => pair.0)) == expected.map(pair => pair.1)
    }
    :send_bad(line) => {
      _ = @send(rig.card.now(), [])
      fragments = [Fragment { address: 65_536, size: 1 }]
      expect rig.send([Post { line, tag: 0, fragments }]) fails :bad_address
      expect rig.send([Post { line: line + lines.size, tag: 0, fragments }]) fails :no_such_line
    }
    :withdraw(from, to) => {
      (first, last) = (u64(max(@packets.size - from, 0)), u64(max(@packets.size - to, 0)))
      deadline = rig.driver.deadline()
      expect rig.withdraw(first, last) == @withdraw(first, last)
      expect rig.driver.deadline() == deadline
    }
    :wait(micros) => expect rig.card.wait(Int(micros) * 1us) == @rig.card.wait(Int(micros) * 1us)
    :poll(has_interrupted) => expect rig.poll(has_interrupted) == @poll(has_interrupted)
    :wait_and_poll => {
      longest = max(@rig.driver.deadline - @rig.card.now(), 0s)
      has_interrupted = @rig.card.wait(longest)
      expect rig.card.wait(longest) == has_interrupted
      expect rig.poll(has_interrupted) == @poll(has_interrupted)
    }
    :change_link(link) => {
      rig.card.change_link(link.speed)
      @rig.card.change_link(link.speed)
    }
    :break_card(fault) => {
      // A wrong count that's believable would have either driver write over what the card has.
      wrong: Fault = if fault is :wrong_count(_) { :wrong_count(0xffff) } else { fault }
      rig.card.inject(wrong)
      @rig.card.inject(wrong)
    }
  }

  @check(rig)
}

fn Model.check(self, rig: LineRig) {
  // This covers the ring, the buffers, the notifications and the wire.
  expect rig.card == @rig.card
  expect rig.notices == @rig.notices
  expect rig.driver.limit() == @rig.driver.limit() and rig.driver.speed() == @rig.driver.speed()
  expect rig.driver.deadline() == @rig.driver.deadline

  totals = List.filled_by(lines.size, line => LineTotals {
    accepted: @bytes(line, Stage.all),
    completed: @bytes(line, [:sent]),
    failed: @bytes(line, [:failed]),
    waiting: @bytes(line, [:held, :handed]),
    held: @bytes(line, [:held]),
  })

  for line, expected in totals { expect rig.driver.line_totals(line) == expected }
  expect rig.driver.totals() == Totals {
    accepted: totals.sum(line => line.accepted),
    completed: totals.sum(line => line.completed),
    failed: totals.sum(line => line.failed),
    waiting: totals.sum(line => line.waiting),
  }
}

fn after_steps(steps: [Step]) -> (Model, LineRig) {
  var model = Model { rig: Rig.roomy(options) }, rig = LineRig(lines, options)

  // The clock starts at the distant past, which a batch's time can't be behind.
  model.perform(edit rig, :wait(255))
  for step in steps { model.perform(edit rig, step) }
  (model, rig)
}

// Whatever has happened, polls alone settle every packet once the link is back.
fn finishes_as_model(steps: [Step]) {
  // The wait takes the link's own interrupt, so that each later poll has a packet to settle.
  (finished, finished_rig) = after_steps(steps + [:change_link(:fast), :poll(true), :wait(255)])
  var model = take finished, rig = take finished_rig
  for _ in 0..model.packets.size {
    if rig.driver.totals().waiting > 0 { model.perform(edit rig, :wait_and_poll) }
  }

  expect rig.notices.map(notice => Int(notice.tag)).sorted()
    == List.filled_by(model.packets.size, tag => tag)
}

test "lines agree with a host that keeps a plain list" (steps: List<Step>) {
  finishes_as_model(steps)
}

test "a packet that was posted with the link down goes once it's back" {
  finishes_as_model([:change_link(:down), :wait_and_poll, :send(0, [(0, [])])])
}

test "lines agree with that host when they're stopped" (steps: List<Step>) {
  (model, rig) = after_steps(steps)
  Model { rig: plain, packets } = take model
  var card = take plain.card, notices = take plain.notices
  with Card = edit card { (take plain.driver).stop(edit notices) }

  (totals, told) = rig.stop()
  expect told
    == notices.map(notice => (notice.tag, notice.outcome))
      + ended(held_in_turn(packets).map(one => one.post.tag), :failed(:stopped))

  accepted = packets.sum(one => size(one.post))
  completed = notices.sum(notice => if notice.outcome is :sent { notice.size } else { 0 })
  expect totals == Totals { accepted, completed, failed: accepted - completed }
}

// Faults are rare here, so that the limit has time to grow and the ring and the buffers fill up.
fn likely_step(edit rng: random.Rng) -> Step {
  match rng.below(110) {
    0 => :change_link(Link.all[rng.below(3)])
    1 => :change_link(:fast)
    2 => {
      faults = [Fault.stuck_transmitter, :lost_notifications, :lost_interrupts, :wrong_count(0)]
      :break_card(faults[rng.below(4)])
    }
    3..=14 => :wait(u8(rng.below(60)))
    15..=29 => :poll(rng.below(4) == 0)
    30..=59 => :wait_and_poll
    60..=62 => :send_bad(LineNumber(rng.below(3)))
    63..=72 => :withdraw(Recent(rng.below(16)), Recent(rng.below(8)))
    else => {
      largest = [20, 700][rng.below(2)]
      :send(
        Lag(rng.below(2) * rng.below(100)),
        List.filled_by(
          rng.below(8),
          _ => (
            LineNumber(rng.below(3)),
            Pieces(
              List.filled_by(
                rng.below(13),
                _ => PieceSize(min(rng.below(4), 1) * rng.below(largest)),
              )
            ),
          ),
        ),
      )
    }
  }
}

test "lines agree with that host over a long run" (seed: u32) {
  var rng = random.new(seed)
  finishes_as_model(List.filled_by(150, _ => likely_step(edit rng)))
}
