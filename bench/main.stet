// Times the driver by itself, against a card that sends everything as soon as it's told.

import shortq { Buffers, Driver, Fragment, Learning, Notice, Options, without_waiting }
import shortq/card { Card, Descriptor, Progress, Restart, RingSize }

type InstantCard { ring: List<Descriptor> = [], announced: u16 = 0, copied: Int = 0 }

InstantCard is Card {
  fn reset(edit self, ring_size: RingSize) -> Restart {
    @ring = List.filled(ring_size, Descriptor { address: 0, size: 0, is_last: false })
    Restart { done: replace(edit @announced, 0), speed: 100_000 }
  }

  fn write(edit self, slot: Size, descriptor: Descriptor) { @ring[slot] = descriptor }
  fn copy_memory(edit self, _from: u64, _to: u64, size: u16) { @copied += size }
  fn notify(edit self, written: u16) { @announced = written }
  fn status(edit self) -> Progress { Progress { done: @announced, ran_dry_at: none } }
}

const packet_count = 50_000_000

fn time(pieces: Size, batch_size: Int) {
  fragments = List.filled_by(pieces, at => Fragment { address: u64(at * 4096), size: 64 })
  buffers = Buffers { address: 1 << 20, count: 4096 }
  options = Options { ring_size: 32768, learning: Learning { min_bytes: 1 << 30 } }
  start = Clock.monotonic()
  var notices = List<Notice>()
  with Card = InstantCard {} {
    var driver = Driver(start, buffers, options)
    for first in 0..packet_count by batch_size {
      without_waiting(no_wait => driver.send(start, no_wait, add => {
        for tag in first..min(first + batch_size, packet_count) {
          if add(u64(tag), fragments) is not :accepted { panic("a batch fits in the ring") }
        }
      }))

      notices.clear()
      driver.poll(start, edit notices)
    }

    if driver.totals().completed != packet_count * pieces * 64 { panic("bytes went missing") }
  }

  each = (Clock.monotonic() - start).float_seconds() * 1e9 / F64(packet_count)
  Console.print(
    "{pieces.with_noun("piece", "pieces")}, in batches of {batch_size}: {each.to_fixed(1)} ns a packet"
  )
}

fn main() {
  time(pieces: 1, batch_size: 1)
  for pieces in [1, 3, 8, 16] { time(pieces, batch_size: 32) }
  time(pieces: 8, batch_size: 4096)
}
