# shortq

This package is a transmit driver for an invented network card. A packet in the card's ring can't be overtaken, so a full ring delays everything urgent. The driver learns how few bytes keep the wire busy, which is its *limit*, and gives the card no more. The other packets wait in lines, where urgent ones can still go first.

It's proved that the card never sees part of a packet, that every accepted packet gets exactly one notice, that no packet is added once the limit is reached, and that none waits for a notification that never comes. That the learned limit keeps the wire busy and the queue short is only tested, on a simulated card. [What's proved](#whats-proved) has the details.

## A first program
The program that uses the driver is its *host*. This host posts 999 bulk packets and then an urgent one, on the simulated card. Save it as src/main.stet in a project of your own, and run these there:

    stet add PATH/TO/shortq local/shortq
    stet run src/main.stet

```stet
import local/shortq { Buffers, Fragment, Line, LineDriver, Notice, without_waiting }
import local/shortq/card { Card }
import local/shortq/simulated { SimulatedCard }

const urgent = 0
const bulk = 1

fn main() {
  var card = SimulatedCard()
  var now = card.now()
  buffers = Buffers { address: 1 << 16, count: 16 }  // Memory for flattened packets.
  lines = [Line { capacity: 9216, longest_wait: 5ms }, Line { capacity: 2_000_000 }]
  var driver = with Card = edit card { LineDriver(now, buffers, lines) }

  // A header and a body, by their addresses in the memory that the card reads.
  packet = [Fragment { address: 0, size: 54 }, Fragment { address: 4096, size: 1446 }]

  // The card is notified once, when the closure ends. What it can't take yet is held.
  with Card = edit card {
    without_waiting(no_wait => driver.send(now, no_wait, post => {
      for tag in 0..1000 {
        line = if tag == 999 { urgent } else { bulk }
        if post(line, u64(tag), packet) is :line_full { Console.print("dropped {tag}") }
      }
    }))
  }

  // Poll on each interrupt, and at the driver's deadline even if there's none.
  var notices = List<Notice>()
  while driver.totals().waiting > 0 {
    has_interrupted = card.wait(driver.deadline() - now)
    now = card.now()
    with Card = edit card { driver.poll(now, edit notices, has_interrupted) }
  }

  sent = notices.count(notice => notice.outcome is :sent)
  Console.print("{sent} sent, starting with {notices.first_items(3).map(notice => notice.tag)}")
}
```

It prints `1000 sent, starting with [0, 999, 1]`. The urgent packet has passed all but the one that the card already had.

For a real card, provide the port in card.stet in place of `SimulatedCard`. Read [What a host must do](#what-a-host-must-do) before you write your own host.

## Sending through lines
`LineDriver(now, buffers, lines, options)` resets the card and takes charge of it. It has 1 to 8 lines, numbered from 0, with the most urgent first. Each `Line` has a `capacity` of at least 9,216 bytes, and may have a `longest_wait` above zero. `Options` sets the ring's size, the hang timeout, and the limit's bounds and patience.

`send` opens a batch and lends your closure the function `post`. The card is notified once, when the closure ends. A wait would hold that up, so `send` needs the `NoWait` that `without_waiting` gives. One of those can serve several batches, and two cards' batches can be nested.

A packet has 1 to 9,216 bytes, and one with more than 8 pieces is copied into one of the driver's buffers. `post(line, tag, fragments)` fails with `:no_such_line`, `:empty` or `:too_large`, or with `:bad_address` if a byte is in those buffers or past the last 64-bit address. It returns `:line_full` if the line's held bytes and the packet's would exceed its capacity. Otherwise it returns `:accepted`, even with the link down. The line copies the list of fragments, at 16 bytes for each that isn't empty, so you may reuse the list.

A packet is *held* until it's handed to the card, and only bytes that the card has count against the limit. After each accepted post, and last in each poll or withdrawal, the driver hands over the oldest packet of the most urgent line that holds any. It goes on until nothing is held or a packet is refused, and nothing goes in place of that one.

Each poll fails held packets as `:expired`, from a line's oldest on. It stops at the first that hasn't waited the line's longest wait since its own batch's time.

`totals()` gives the bytes that are accepted, completed, failed and waiting. `line_totals(line)` gives those of one line, and how many of them are held. `stop(edit notices)` stops the card, and fails every packet that hasn't left as `:stopped`.

### Taking packets back
When a connection closes, withdraw its packets, outside a batch. Several packets may share a tag, and one call finds a range of tags in every line, with both ends included.

```stet
// Connection 7 has the tags whose upper half is 7.
count = with Card = edit card { driver.withdraw(7 << 32, (8 << 32) - 1, edit notices) }
```

The call fails the held ones as `:withdrawn`, gives their notices at once and returns their number. The other packets keep their places and their ages, and go to the card if they now fit. A range that's backward or matches nothing withdraws nothing, and later posts may use the same tags. A withdrawal works with the link down, and on a packet that's overdue. It gives no other notices, expires nothing, and doesn't move the deadline or reset the card.

## Sending by direct offers
A host that keeps its own queue can use `Driver(now, buffers, options)` instead. It has no lines, and its `send` lends `add(tag, fragments)`, which fails for a bad packet as `post` does. It returns `:accepted`, or else `:link_down`, `:limit_reached`, `:ring_full` or `:buffers_full`, and then the packet stays with you.

A direct sender has to offer a refused packet again after each poll, because otherwise the driver can't tell it from one that has given up. If yours can't, use lines or set `min_bytes` in `Learning`. At 1 Gb/s, a host that polled at each interrupt but offered 1,500-byte packets only once a millisecond carried 72 Mb/s, with its limit stuck at 7,501 bytes. With `min_bytes` at 130,000, it carried at least 990 Mb/s.

## Polling and resets
`poll(now, edit notices, has_interrupted)` appends a notice for each packet that the card has finished. The driver's *deadline* allows the card the hang timeout, 1 s by default, plus the time that the largest packet takes on the wire. It's renewed when a packet finishes, and while the card is idle.

A poll resets the card and returns a cause for the first of these that applies:
1. The card's count of finished descriptors is impossible (`:bad_count`).
2. The link has gone up or down, or changed speed (`:link_change`).
3. An interrupt is overdue (`:missed_interrupt`). When a poll with no interrupt finds a packet finished, one is due by the deadline that this poll sets. By default, the reset comes 1 to 3 s after the first packet whose interrupt was lost. Any interrupt will do, so a card that only loses some isn't reset.
4. The deadline has come, and the card has finished none of its packets (`:hang`).
5. The deadline has come, and it has finished them all (`:missed_interrupt`). This reset fails no packet.

A reset fails, with its cause, the packets that the card had and hadn't sent. After an impossible count it fails all that the card had, even one that may have left. The driver doesn't resend them, and held packets keep their places and their ages.

## What a host must do
- **Poll at each interrupt and at the deadline.** A host that's slow to poll needs a longer queue, and gets one, so go on answering interrupts after you stop sending. One that sleeps past the deadline, or reports an interrupt more than a hang timeout late, can have a healthy card reset. You may poll as often as you like besides.
- **Tell each poll whether the card has interrupted since the last one.** If you leave `has_interrupted` out, it's true. Lost interrupts are then only noticed at the deadline, and other polls or posts can put that off for good.
- **Give each batch the current time.** A batch whose time is older than the hang timeout can get a healthy card reset, which fails its packets as `:hang`.
- **Leave a packet's memory alone until its notice,** or the wire may carry other bytes. That goes for the packets that a withdrawal finds on the card too, which it neither takes back nor counts.
- **Provide the same card for each of a driver's calls.** Nothing checks that, and with another card a poll can report packets as sent that haven't left.
- **Call `stop` before you drop a driver.** Otherwise the card goes on reading its packets, which never get a notice.
- **Limit the rate of what you post to an urgent line.** The lines below it send nothing for as long as it holds a packet.
- **Keep packets to a modest number of pieces.** A held packet of very many pieces slows every post while it's the one whose turn it is, to about 20 µs behind 9,216 pieces.
- **Poll sooner if you need expired packets back on time.** The deadline doesn't come early for them, and until the next poll a post or a withdrawal may still send them.
- **With direct offers, offer until a packet is refused, and again after each poll.** Only a refusal can raise the limit, so a sender that stops at `limit()` by itself leaves the wire slow.
- **Lengthen the patience if notifications are slow,** as in `Learning { patience: 1s }`, or the limit falls too far. With 10 ms notifications at 1 Gb/s and the largest ring, the wire was 93.7% busy at the default of 100 ms, and 99.1% at 1 s.
- **Use a card that counts a packet only once it has left the wire.** One that counts it sooner isn't detected. You'd see `limit()` stuck as low as 1, a slow wire and early `:sent` notices, and one such card carried 399 Mb/s of 1,000. A card also has to interrupt after it finishes a packet, even if a poll has read its status meanwhile, or it's reset.

## How it learns
The limit starts at one byte, which lets one packet through at a time. If the wire goes idle just where the limit alone had turned a sender away, the limit rises to a quarter more than was waiting then. If the wire always takes less than the limit between polls, for 100 ms of busy time, half of that slack is removed. A reset keeps the limit, unless it finds the link down or at another speed.

A refusal raises nothing if its sender has given up. That's when a poll makes room under the limit, and the sender has added nothing by the next poll that finds packets finished. Nor does a refusal count if its packet also lacked ring slots or a buffer, or if lines no longer hold anything.

demo/main.stet posts urgent packets to one line while a download keeps a megabyte in another. The delay is the median time from making an urgent packet to its notice.

    stet build demo/main.stet -o tmp/demo && tmp/demo

```text
With a full ring            wire, Mb/s bytes on card  bytes failed  urgent delay
  at 1 Gb/s                        999       766,600             0       6.152ms
  slowed to 100 Mb/s                99       760,200       766,700      60.756ms
  hung for 100 ms                   89       760,200       760,200      60.746ms
  sped up to 10 Gb/s              9999       768,000       760,200       0.632ms

With a learned limit        wire, Mb/s bytes on card  bytes failed  urgent delay
  at 1 Gb/s                        999         9,000             0       0.092ms
  slowed to 100 Mb/s                99         3,000         4,500        0.18ms
  hung for 100 ms                   89         3,000         3,100        0.17ms
  sped up to 10 Gb/s              9994        73,500         1,500       0.075ms
```

## Speed
bench/main.stet times direct offers against a card that costs almost nothing. In batches of 32, a packet took about 12 ns with one piece, and 20 to 30 ns with eight. bench/lines.stet times posts, which took three to five times as long, and a quarter to a half more with a million packets held. A withdrawal looks once at every held packet, whatever its range, and withdrawing a million took about 25 ms.

## What's proved
What each call does is proved, whatever the card answers. How well the limit and the resets work over time is only tested. `stet prove --thorough` checks the proofs, and `stet test --thorough --scripts` runs the tests.

These hold for every packet that reaches the card, by either kind of driver:
- **Whole packets.** A packet's whole chain of descriptors is written to free slots, or none of it is. The chain names the sender's pieces in order, or a free buffer that they're copied to. No accepted packet has a byte in the driver's buffers.
- **Offers.** An offer fails just when its size or an address is bad, and then changes nothing. None is accepted once the limit is reached, and none is refused for a reason that's false.
- **Notifications.** When a call returns, the card has been notified of all that it was handed, by at most one notification.
- **Notices.** Each packet gets one, in order, with its tag and size. It comes at the first poll whose count covers the packet, or at a reset or a stop, and says `:sent` just when a possible count covers it.
- **The account.** Bytes accepted equal bytes completed, failed or waiting, and a call moves just the bytes that its notices report.
- **Resets.** A poll resets the card for just the five reasons above, and a send never does. A poll at the deadline gives a notice if packets are waiting, and only a notice puts that deadline off. Nothing puts off an interrupt that's due.
- **The limit.** It stays within its bounds, and starts over at a new speed. Otherwise it only rises as "How it learns" says, to at most a quarter and a byte more than was waiting. It only falls while the wire is busy, and by at most half.
- **No panics.** Each call ends, and none panics until the driver has accepted 2^63 bytes, which takes 23 years at 100 Gb/s. With lines, that number isn't proved.

These hold for lines as well:
- **Posts.** A post fails just when its line, its size or an address is bad, and is refused just when its line lacks the room. Neither changes anything.
- **Turns.** Packets reach the card in their turn, and are only held while the card can't take the one whose turn it is.
- **Notices.** Each accepted post gets one notice with its tag. Each line's account balances, and its held bytes are within its capacity.
- **Expiry and withdrawals.** Each fails just the packets that are described above, and the others keep their order and their ages. If that leaves nothing held, no refusal is left standing to raise the limit.

The proofs are about the driver's calls to the card, and not what the card does with them. They suppose that only the driver uses the card, that the host does what it must, and that memory doesn't run out. They don't cover a card or a closure that panics. The driver trusts `has_interrupted`, any address outside its buffers, and a count that's wrong but possible.

The compiler keeps `add` and `post` on their own batch's card. It also stops a sender from swapping or keeping them, reaching the queue or the lines, or waiting or withdrawing in a batch. `Options`, `Learning`, `Buffers` and the lines are checked as they're made, and a bad one panics.

### What's only tested
- The limit falls when slack has lasted, and its steps have the sizes above.
- From 10 Mb/s to 10 Gb/s, with a refill's round trip of up to 220 µs, the wire stays at least 98% busy. The limit settles within a quarter of what that round trip and two packets need, if the ring and the buffers can hold that much.
- The limit stays short however often bursts are withdrawn, expire or are given up, and when packets wait for ring slots or buffers.
- On the simulated card, the wire carries the sender's bytes, and gets busy again after any run of faults. However a host that reports its interrupts polls and posts, lost interrupts get one reset and a healthy card gets none.
- Refusals come in the order that NOTES.md gives, and `send` calls its closure.
- `post` and `line_totals` pass your arguments to the proved code behind them unchanged, and give you its answers.
- With lines, a reset leaves held packets in place, completed and failed bytes count toward the right line, and a call that hands nothing over costs no notification.
- Posts, polls and withdrawals stay fast with a million packets held.
- The simulated card works, and panics if a driver breaks one of its rules.

tests/model.tests and tests/line_model.tests also compare both drivers with plain lists, over generated steps and faults.
