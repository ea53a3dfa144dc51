// What the benchmarks share, with a card that sends everything as soon as it's told.

import shortq { Buffers, Fragment }
import shortq/card { Card, Descriptor, Progress, Restart, RingSize }

pub data InstantCard { ring: List<Descriptor> = [], announced: u16 = 0, copied: Int = 0 }

pub InstantCard is Card {
  fn reset(edit self, ring_size: RingSize) -> Restart {
    @ring = List.filled(ring_size, Descriptor { address: 0, size: 0, is_last: false })
    Restart { done: replace(edit @announced, 0), speed: 100_000 }
  }

  fn write(edit self, slot: Size, descriptor: Descriptor) { @ring[slot] = descriptor }
  fn copy_memory(edit self, _from: u64, _to: u64, size: u16) { @copied += size }
  fn notify(edit self, written: u16) { @announced = written }
  fn status(edit self) -> Progress { Progress { done: @announced, ran_dry_at: none } }
}

pub const packet_count = 50_000_000
pub const buffers = Buffers { address: 1 << 20, count: 4096 }

pub fn packet(pieces: Size) -> List<Fragment> {
  List.filled_by(pieces, at => Fragment { address: u64(at * 4096), size: 64 })
}

pub fn report(title: Str, start: MonotonicTime) {
  each = (Clock.monotonic() - start).float_seconds() * 1e9 / F64(packet_count)
  Console.print("{title}: {each.to_fixed(1)} ns a packet")
}
