// A download and a stream of urgent packets share one card, first with only the ring to limit them
// and then with a learned limit. Meanwhile the link changes speed, and the card hangs.

import shortq { Buffers, Fragment, Learning, Line, LineDriver, Notice, Options, without_waiting }
import shortq/card { Card }
import shortq/simulated { SimulatedCard }

const lines = [Line { capacity: 9216 }, Line { capacity: 1_000_000 }]
const urgent_line = 0
const bulk_line = 1
const bulk_tag: u64 = 0
const urgent_tag: u64 = 1
const bulk_packet = [Fragment { address: 0, size: 54 }, Fragment { address: 4096, size: 1446 }]
const urgent_packet = [Fragment { address: 8192, size: 100 }]
const urgent_interval = 5ms

type Host {
  card: SimulatedCard,
  driver: LineDriver,
  next_urgent_at: MonotonicTime,

  // When each urgent packet was made, for those that the driver hasn't accepted and those it has.
  unsent: Deque<MonotonicTime> = Deque(),
  in_flight: Deque<MonotonicTime> = Deque(),

  // How long each urgent packet took to get its notice.
  delays: List<Duration> = [],
}

fn Host.new(learning: Learning) -> Host {
  var card = SimulatedCard()
  now = card.now()
  buffers = Buffers { address: 1 << 16, count: 32 }
  options = Options { learning, hang_timeout: 100ms }
  driver = with Card = edit card { LineDriver(now, buffers, lines, options) }
  Host { card, driver, next_urgent_at: now }
}

// The download always has more, so its line is kept full. The driver puts urgent packets first.
fn Host.post(edit self) {
  now = @card.now()
  with Card = edit @card {
    without_waiting(no_wait => @driver.send(now, no_wait, post => {
      while @unsent.first() is some(made) {
        if post(urgent_line, urgent_tag, urgent_packet) is not :accepted { break }
        @in_flight.push_back(made)
        @unsent.pop_front()
      }

      while post(bulk_line, bulk_tag, bulk_packet) is :accepted {}
    }))
  }
}

fn Host.collect(edit self, has_interrupted: Bool) {
  now = @card.now()
  var notices = List<Notice>()
  with Card = edit @card { @driver.poll(now, edit notices, has_interrupted) }
  for notice in notices {
    if notice.tag != urgent_tag { continue }
    made = @in_flight.pop_front() else panic("each urgent packet gets one notice")
    match notice.outcome {
      :sent => @delays.push(now - made)
      :failed(_) => @unsent.push_back(made)
    }
  }
}

fn Host.run(edit self, length: Duration) {
  end = @card.now() + length
  while @card.now() < end {
    if @card.now() >= @next_urgent_at {
      @unsent.push_back(@next_urgent_at)
      @next_urgent_at += urgent_interval
    }

    @post()
    wake_at = min(min(@driver.deadline(), @next_urgent_at), end)
    has_interrupted = @card.wait(wake_at - @card.now())
    if has_interrupted or @card.now() >= @driver.deadline() { @collect(has_interrupted) }
  }
}

// Runs for a second, and prints a row about it.
fn Host.report(edit self, title: Str) {
  sent_before = @card.sent_bytes
  failed_before = @driver.totals().failed
  @delays.clear()
  @run(1s)

  held = @driver.line_totals(urgent_line).held + @driver.line_totals(bulk_line).held
  print_row(title, [
    "{(@card.sent_bytes - sent_before) * 8 / 1_000_000}",
    (@driver.totals().waiting - held).with_commas(),
    (@driver.totals().failed - failed_before).with_commas(),
    "{@delays.sorted()[@delays.size / 2]}",
  ])
}

fn print_row(title: Str, cells: [Text]) {
  Console.print(title.pad_end(24) + cells.map(cell => cell.pad_start(14)).join(""))
}

fn tell_story(title: Str, learning: Learning) {
  print_row(title, ["wire, Mb/s", "bytes on card", "bytes failed", "urgent delay"])
  var host = Host(learning)
  host.report("  at 1 Gb/s")
  host.card.change_link(100)
  host.report("  slowed to 100 Mb/s")
  host.card.inject(:stuck_transmitter)
  host.report("  hung for 100 ms")
  host.card.change_link(10_000)
  host.report("  sped up to 10 Gb/s")
}

fn main() {
  tell_story("With a full ring", Learning { min_bytes: 1 << 30 })
  Console.print("")
  tell_story("With a learned limit", Learning {})
}
