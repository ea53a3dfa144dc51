// What the scripts share: a driver whose link is down, so that its lines hold all that's posted.

import shortq { Buffers, Fragment, Line, LineDriver, Notice, Options, Outcome, without_waiting }
import shortq/card { Card, Speed }
import shortq/simulated { Hardware, SimulatedCard }

pub const million = 1_000_000

pub data Backlog { card: SimulatedCard, driver: LineDriver, notices: List<Notice> = [] }

pub fn Backlog.new(lines: [Line], options: Options = Options {}) -> Backlog {
  var card = SimulatedCard(Hardware { speed: none, is_capturing: true })
  now = card.now()
  buffers = Buffers { address: 1 << 20, count: 2 }
  driver = with Card = edit card { LineDriver(now, buffers, lines, options) }
  Backlog { card, driver }
}

// Posts one batch, with tags from `first` on. A packet is the byte at its tag, modulo a million.
pub fn Backlog.post(edit self, time: MonotonicTime, line: Int, first: Int, count: Int) {
  with Card = edit @card {
    without_waiting(no_wait => @driver.send(time, no_wait, post => {
      for tag in first..first + count {
        _ = post(line, u64(tag), [Fragment { address: u64(tag % million), size: 1 }])
      }
    }))
  }
}

pub fn Backlog.poll(edit self, now: MonotonicTime, has_interrupted: Bool = false) {
  with Card = edit @card { @driver.poll(now, edit @notices, has_interrupted) }
}

// Brings the link up, and answers interrupts until the card goes quiet.
pub fn Backlog.plug_in(edit self, speed: Speed) {
  @card.change_link(speed)
  while @card.wait(1ms) { @poll(@card.now(), has_interrupted: true) }
}

pub fn notice(tag: Int, outcome: Outcome) -> Notice { Notice { tag: u64(tag), size: 1, outcome } }
