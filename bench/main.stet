// Times direct offers.

import shortq { Driver, Learning, Notice, Options, without_waiting }
import shortq/card { Card }
import ./rig { InstantCard, buffers, packet, packet_count, report }

fn time(pieces: Size, batch_size: Int) {
  fragments = packet(pieces)
  options = Options { ring_size: 32768, learning: Learning { min_bytes: 1 << 30 } }
  start = Clock.monotonic()
  var notices = List<Notice>()
  with Card = InstantCard {} {
    var driver = Driver(start, buffers, options)
    for first in 0..packet_count by batch_size {
      without_waiting(no_wait => driver.send(start, no_wait, add => {
        for tag in first..min(first + batch_size, packet_count) {
          if add(u64(tag), fragments) is not :accepted { panic("a batch fits in the ring") }
        }
      }))

      notices.clear()
      driver.poll(start, edit notices)
    }

    if driver.totals().completed != packet_count * pieces * 64 { panic("bytes went missing") }
  }

  report("{pieces.with_noun("piece", "pieces")}, in batches of {batch_size}", start)
}

fn main() {
  time(pieces: 1, batch_size: 1)
  for pieces in [1, 3, 8, 16] { time(pieces, batch_size: 32) }
  time(pieces: 8, batch_size: 4096)
}
