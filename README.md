# shortq

A transmit driver for an invented network card. A packet in the card's ring can't be overtaken, so the driver learns how few bytes keep the wire busy, and turns the rest away. They wait with their sender, who can still put urgent ones first.

    stet add PATH/TO/shortq local/shortq

```stet
import local/shortq { Buffers, Driver, Fragment, Notice }
import local/shortq/card { Card }
import local/shortq/simulated { SimulatedCard }

fn main() {
  var card = SimulatedCard()
  var now = card.now()
  buffers = Buffers { address: 1 << 16, count: 16 }  // Memory for flattened packets.
  var driver = with Card = edit card { Driver(now, buffers) }

  // A header and a body, by their addresses in the memory that the card reads.
  packet = [Fragment { address: 0, size: 54 }, Fragment { address: 4096, size: 1446 }]
  var next_tag: u64 = 0, notices = List<Notice>()
  while notices.size < 1000 {
    // Offer packets until one is refused. The card is notified once, when the closure ends.
    with Card = edit card {
      driver.send(now, (edit queue) => {
        while next_tag < 1000 and queue.add(next_tag, packet) is :accepted { next_tag += 1 }
      })
    }

    // Poll on each interrupt, and at the driver's deadline even if there's none.
    _ = card.wait(driver.deadline - now)
    now = card.now()
    with Card = edit card { driver.poll(now, edit notices) }
  }

  sent = notices.count(notice => notice.outcome is :sent)
  Console.print("{sent} sent, with a limit of {driver.limit()} bytes")
}
```

| Call | What it does |
|-|-|
| `Driver(now, buffers, options)` | Resets the card. `Options` sets the ring's size, the time that counts as a hang, and the limit's bounds and patience. |
| `send(now, fill)` | Lends the queue to `fill`, and then notifies the card once. |
| `queue.add(tag, fragments)` | Returns `:accepted`, or else `:limit_reached`, `:ring_full`, `:buffers_full` or `:link_down`, and then you offer the packet again after a poll. It fails unless the packet has 1 to 9,216 bytes. A packet with more than 8 pieces is copied into a buffer. |
| `poll(now, edit notices)` | Appends a notice for each finished packet, whose memory is then yours again. After a hang, a change of link or an impossible count, it resets the card, fails the packets that hadn't left and returns the cause. |
| `stop(edit notices)` | Stops the card, and gives the notices that are still owed. |
| `totals()`, `limit()`, `speed()`, `deadline` | Read the driver's state. |

card.stet describes the card as a port, for you to provide. simulated.stet is a provider with a wire, a clock and faults to inject.

## How it learns
The limit starts at one byte, which lets one packet through at a time. If the wire goes idle just where the limit had turned a sender away, the limit rises to a quarter more than was waiting then. If for 100 ms the busy wire always takes less than the limit between polls, half of that slack is removed. A new link speed starts it over.

demo/main.stet sends urgent packets beside a download, on the simulated card. The delay is the median time from making an urgent packet to its notice.

    stet build demo/main.stet -o tmp/demo && tmp/demo

```text
With a full ring            wire, Mb/s  bytes queued  bytes failed  urgent delay
  at 1 Gb/s                        999       766,600             0        6.15ms
  slowed to 100 Mb/s                99       760,200       766,700      60.756ms
  hung for 100 ms                   89       760,200       760,200      60.746ms
  sped up to 10 Gb/s              9999       768,000       760,200       0.631ms

With a learned limit        wire, Mb/s  bytes queued  bytes failed  urgent delay
  at 1 Gb/s                        999         9,000             0       0.089ms
  slowed to 100 Mb/s                99         3,000         4,500        0.18ms
  hung for 100 ms                   89         3,000         3,100        0.17ms
  sped up to 10 Gb/s              9994        73,500         1,500       0.075ms
```

bench/main.stet times the driver against a card that costs almost nothing. In batches of 32, a packet took about 12 ns with one piece, and 20 to 30 ns with eight.

## What's proved
These hold for calls that return, whatever the card answers, as long as only the driver uses the card.
- A packet's whole chain is written to free slots, with only its last descriptor marked as the end, or none of it is. The card is only told of whole chains.
- Bytes accepted equal bytes completed, failed or waiting. The waiting bytes are those of the packets that are owed a notice, and a poll moves just the bytes that its notices report.
- No packet is accepted once the limit is reached. An empty queue accepts any valid packet while the link is up.
- When a call returns, the card has been notified of every packet in the queue, and a batch costs at most one notification.
- Each packet that a poll takes out of the queue gets one notice, in order, and `stop` gives as many as are owed.
- A poll at or after the deadline settles at least one waiting packet, and sending more doesn't move that deadline. A poll that sees a change of link resets the card.
- The limit stays within its bounds.

## What's only tested
- The wire carries the sender's bytes, flattened or not, and no buffer is reused early.
- A notice comes only once the card is done with the packet, and says rightly whether it was sent.
- A healthy card isn't reset, and sending resumes after each kind of fault.
- The limit rises and falls when it should. From 10 Mb/s to 10 Gb/s, it keeps the wire at least 98% busy, and settles within a quarter of what one refill's round trip and two packets need.

The first three are compared with a plain list, over generated steps and faults. Indexes and overflow are checked at run time where they aren't proved, and the simulated card panics if a driver breaks one of its rules. A card that reports a wrong but believable count is trusted.
