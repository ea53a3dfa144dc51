# shortq

A transmit driver for an invented network card. A packet in the card's ring can't be overtaken, so the driver learns how few bytes keep the wire busy, and gives the card no more. The rest wait in lines, where urgent ones can still go first.

    stet add PATH/TO/shortq local/shortq

```stet
import local/shortq { Buffers, Fragment, Line, LineDriver, Notice, without_waiting }
import local/shortq/card { Card }
import local/shortq/simulated { SimulatedCard }

const urgent = 0
const bulk = 1

fn main() {
  var card = SimulatedCard()
  var now = card.now()
  buffers = Buffers { address: 1 << 16, count: 16 }  // Memory for flattened packets.
  lines = [Line { capacity: 9216, longest_wait: 5ms }, Line { capacity: 2_000_000 }]
  var driver = with Card = edit card { LineDriver(now, buffers, lines) }

  // A header and a body, by their addresses in the memory that the card reads.
  packet = [Fragment { address: 0, size: 54 }, Fragment { address: 4096, size: 1446 }]

  // The card is notified once, when the closure ends. What it can't take yet is held.
  with Card = edit card {
    without_waiting(no_wait => driver.send(now, no_wait, post => {
      for tag in 0..1000 {
        line = if tag == 999 { urgent } else { bulk }
        if post(line, u64(tag), packet) is :line_full { Console.print("dropped {tag}") }
      }
    }))
  }

  // Poll on each interrupt, and at the driver's deadline even if there's none.
  var notices = List<Notice>()
  while driver.totals().waiting > 0 {
    has_interrupted = card.wait(driver.deadline() - now)
    now = card.now()
    with Card = edit card { driver.poll(now, edit notices, has_interrupted) }
  }

  sent = notices.count(notice => notice.outcome is :sent)
  Console.print("{sent} sent, starting with {notices.first_items(3).map(notice => notice.tag)}")
}
```

A host chooses at the start between a `LineDriver`, which holds what the card can't take yet, and a `Driver`, which takes direct offers and leaves a refused packet with its sender.

## Direct offers
| Call | What it does |
|-|-|
| `Driver(now, buffers, options)` | Resets the card. `Options` sets the ring's size, the time that counts as a hang, and the limit's bounds and patience. |
| `without_waiting(work)` | Gives `work` the `NoWait` that `send` needs. The compiler refuses any wait inside it, since that would hold up a batch's notification. One can serve several batches. |
| `send(now, no_wait, fill)` | Lends `fill` the function `add`, and then notifies the card once. `add` always uses the card that its `send` was given, so two cards' batches can be nested. |
| `add(tag, fragments)` | Returns `:accepted`, or else `:limit_reached`, `:ring_full`, `:buffers_full` or `:link_down`, and then you offer the packet again after a poll. It fails with `:empty` or `:too_large` unless the packet has 1 to 9,216 bytes, and with `:bad_address` if one of those is in the driver's buffers or past the last 64-bit address. A packet with more than 8 pieces is copied into a buffer. |
| `poll(now, edit notices, has_interrupted)` | Appends a notice for each finished packet, whose memory is then yours again. After a hang, a missed interrupt, a change of link or an impossible count, it resets the card, fails the packets that hadn't left and returns the cause. |
| `stop(edit notices)` | Stops the card, and gives the notices that are still owed. |
| `totals()`, `limit()`, `speed()`, `deadline` | Read the driver's state. |

## Lines
A `LineDriver` has the same `send`, `poll`, `stop`, `limit()` and `speed()`, and these differences. A packet is *held* until it's handed to the card, and only bytes that the card has count against the limit.

| Call | What it does |
|-|-|
| `LineDriver(now, buffers, lines, options)` | Takes 1 to 8 lines, numbered from 0, most urgent first. A `Line` has a `capacity` of at least 9,216 bytes, and may have a `longest_wait`, above zero. |
| `post(line, tag, fragments)` | `send` lends this in place of `add`. It fails with `:no_such_line`, or else as `add` does. It returns `:line_full` if the line's held bytes and the packet's would exceed its capacity, and otherwise `:accepted`, even with the link down. You may then reuse the list of fragments, but not their memory until the notice. |
| `poll(now, edit notices, has_interrupted)` | Gives the notices for the card's packets, and then, line by line, fails held packets as `:expired` from the oldest on. It stops at the first that hasn't waited the line's longest wait since its own batch's time. A reset fails only what the card had. |
| `withdraw(first, last, edit notices)` | Fails as `:withdrawn` each held packet whose tag is from `first` to `last`, both included, by line and oldest first, and returns how many there were. |
| `stop(edit notices)` | Gives the notices for the card's packets, and then fails every held packet as `:stopped`, by line and oldest first. |
| `line_totals(line)` | Reads a line's bytes accepted, completed, failed and waiting, and how many of the waiting ones are held. It can fail with `:no_such_line`. |
| `totals()`, `deadline()` | Read the sums over the lines, and the time to poll by. |

After each accepted post, and last in each poll or withdrawal, the driver hands the card the oldest packet of the most urgent line that holds any, until nothing is held or one is refused. Nothing goes in place of that one. A batch, a poll or a withdrawal costs at most one notification.

**A busy line starves those below it.** They send nothing for as long as it holds a packet, so limit the rate of what you post to an urgent line.

A line copies a packet's list of fragments, at 16 bytes for each that isn't empty, and not the packet itself.

Only a poll expires packets, and the deadline doesn't come early for that. While the card is silent, poll sooner if you need them back on time.

### Taking packets back
When a connection closes, withdraw its packets, outside a batch. Several packets may share a tag, so number each connection's packets together, and one call finds them in every line.

```stet
// Connection 7 has the tags whose upper half is 7.
count = with Card = edit card { driver.withdraw(7 << 32, (8 << 32) - 1, edit notices) }
```

The call itself gives their notices, so their memory is yours again, and their room in the line is free. The other packets keep their places and their ages.

**Packets that the card already has aren't withdrawn,** or counted. They get their usual notices later, so keep their memory until then.

A range that matches nothing, or whose first tag is above its last, withdraws nothing. The call isn't remembered, so later posts may use the same tags. It works with the link down, and on a packet that's overdue but that no poll has expired. It isn't a poll: it gives no other notices, expires nothing, and doesn't move the deadline or reset the card. It needs the card because the packets behind a withdrawn one may now fit.

Each call looks once at every held packet, whatever its range. Withdrawing a million took about 25 ms.

## Polling
Poll on each interrupt, at the deadline, and as often as you like besides. Tell every poll whether the card has interrupted since the last one, in `has_interrupted`.

If a poll with no interrupt finds a packet finished, the card owes an interrupt by the deadline which that poll sets. If none has come, the first poll from then on resets the card and returns `:missed_interrupt`. As at a hang, that fails the packets which the card hadn't sent. The limit, which may have grown meanwhile, then comes down as usual.

**That rule has limits.** It takes a hang timeout, so by default the reset comes 1 to 3 s after the first packet whose interrupt was lost. Any interrupt satisfies it, so a card that only loses some isn't reset by it. And an interrupt that takes longer than the hang timeout to be reported counts as lost.

If you leave `has_interrupted` out, it's true. Lost interrupts are then only noticed by a poll at the deadline that finds all of the card's packets finished, and other polls or posts can put that off for good.

## The card
card.stet describes the card as a port, for you to provide. simulated.stet is a provider with a wire, a clock and faults to inject.

**A card counts a packet's descriptors only once the packet has left the wire.** One that counts them sooner, say as the packet starts, isn't supported, and the driver doesn't detect it. The wire then runs dry after a packet that has had its notice already, which teaches the limit nothing. You'd see `limit()` stuck as low as 1, a wire well below its speed and `:sent` notices for packets that are still leaving, with no cause from any poll. One such card carried 399 Mb/s of 1,000.

A card also has to interrupt after it finishes a packet, even if a poll has read its status meanwhile.

## How it learns
The limit starts at one byte, which lets one packet through at a time. If the wire goes idle just where the limit alone had turned a sender away, the limit rises to a quarter more than was waiting then. If the wire always takes less than the limit between polls, for 100 ms of busy time, half of that slack is removed. A new link speed starts it over.

Only a refusal tells the driver that you had more to send. Lines see to that, but with direct offers, offer packets until one is refused, and don't stop at `limit()` yourself. Offer again after each poll. If a poll makes room under the limit, and you've added nothing by the next one that finds packets finished, you count as having given up, and your refusal raises nothing. Nor does one whose packet also lacked ring slots or a buffer, or a held packet's once nothing is held.

A host that's slow to poll needs a longer queue, and gets one. So with direct offers, go on answering interrupts after you give up.

Slack doesn't allow for the time that a notification takes to reach the card. If yours are slow, lengthen the patience, as in `Learning { patience: 1s }`. With 10 ms notifications at 1 Gb/s, 1,500-byte packets and the largest ring, the wire was 93.7% busy at the default of 100 ms, and 99.1% at 1 s.

demo/main.stet posts urgent packets to one line while a download keeps a megabyte in another, on the simulated card. The delay is the median time from making an urgent packet to its notice.

    stet build demo/main.stet -o tmp/demo && tmp/demo

```text
With a full ring            wire, Mb/s bytes on card  bytes failed  urgent delay
  at 1 Gb/s                        999       766,600             0       6.152ms
  slowed to 100 Mb/s                99       760,200       766,700      60.756ms
  hung for 100 ms                   89       760,200       760,200      60.746ms
  sped up to 10 Gb/s              9999       768,000       760,200       0.632ms

With a learned limit        wire, Mb/s bytes on card  bytes failed  urgent delay
  at 1 Gb/s                        999         9,000             0       0.092ms
  slowed to 100 Mb/s                99         3,000         4,500        0.18ms
  hung for 100 ms                   89         3,000         3,100        0.17ms
  sped up to 10 Gb/s              9994        73,500         1,500       0.075ms
```

bench/main.stet times direct offers against a card that costs almost nothing. In batches of 32, a packet took about 12 ns with one piece, and 20 to 30 ns with eight. bench/lines.stet times posts, which took three to five times as long, since each packet's list of fragments is copied. Going from no held packets to a million added a quarter to a half.

## What's proved
A packet's *chain* is its descriptors in the card's ring. The card's *count* says how many descriptors it has finished. A count is *impossible* if it goes back before the last notice or past what the card was told of, and otherwise it's *believable*.

These rules hold whatever the card answers. For a `Driver`:
- **The start.** A new driver has reset the card and goes by the speed that it found, with nothing counted and the lowest limit. It keeps the `Options` and `Buffers` that it was given.
- **Offers.** What's said below of a packet holds for each call of `add`. After a batch, the driver owes new notices for just the packets that `add` accepted.
- **Whole chains.** A packet's whole chain is written to free slots, with only its last descriptor marked as the end, or none of it is. The card is only told of whole chains.
- **The sender's bytes.** A chain names the sender's pieces in order, or else a buffer that they're all copied to, end to end. No copy leaves the driver's buffers, or touches one whose packet hasn't had its notice. No accepted packet has a byte of its sender's memory in those buffers.
- **Bad packets.** An offer fails just when its size or an address is bad, and the failure says which, with the size first. That comes before any refusal, changes nothing in the queue or its limit, and causes no write or copy.
- **The account.** Bytes accepted equal bytes completed, failed or waiting. The waiting bytes are those of the packets that are owed a notice, and a poll or a stop moves just the bytes that its notices report.
- **Refusals.** No packet is accepted once the limit is reached. A valid packet is only refused for a reason that's true, and an empty queue accepts it while the link is up.
- **Notifications.** When a call returns, the card has been notified of every packet in the queue, and a batch costs at most one notification.
- **Notices.** Each packet gets one, in order, with its tag and size, and `stop` gives all that are owed. It comes at the first poll whose count covers the packet's whole chain, or when the card is reset, and never sooner.
- **Outcomes.** A notice says `:sent` just when a believable count covers the chain. At a hang, an overdue interrupt, a change of link or a stop, the driver goes by the count that the reset gives. If a poll reads an impossible count, every waiting packet fails.
- **Hangs.** While packets are waiting, only a poll that gives a notice moves the deadline, and a poll at the deadline gives at least one. A renewed deadline allows the hang timeout, plus the largest packet's time at the link's speed.
- **Lost interrupts.** When a poll with no interrupt gives a notice for the card's packets, an interrupt is due by the new deadline, unless one is due already. Nothing puts that time off. Unless a poll reports an interrupt, the card has been reset once there's been a poll at or after it.
- **Resets.** A poll resets the card if it sees an impossible count or a change of link, or else if an interrupt is overdue (`:missed_interrupt`). Otherwise, at the deadline, with packets waiting, it also does if none of them has finished (`:hang`) or all have (`:missed_interrupt`, which fails no packet). No other poll does. The driver then goes by the speed that the reset found. A send never resets the card.
- **The limit.** It stays within the bounds that it was given. A reset forgets it just when the speed differs. Otherwise it only rises when the wire went idle just where the limit had refused a packet that the ring and the buffers had room for, and whose sender hadn't given up, as "How it learns" puts it. It then exceeds the bytes that were waiting at that refusal, by at most a quarter and a byte, or reaches its upper bound. It only falls in a poll that finds packets finished and a wire that hasn't gone idle, and then by at most half.
- **No panics.** From its start to its stop, each of the driver's calls ends and none panics, until it has accepted 2^63 bytes. That takes 23 years at 100 Gb/s.

A `LineDriver` has a `Driver` inside it. It hands over each packet by a direct offer, and polls and stops the card through that `Driver`, so the rules above hold for the packets that reach the card. Also:
- **Posts.** A post fails just when its line, its size or an address is bad, in that order, and is refused just when its line lacks the room. Neither changes anything. Any other counts toward its own line at once.
- **Turns.** The packet that's offered to the card is always the oldest of the most urgent line that holds any, with its own tag and pieces.
- **No needless wait.** After every call, a packet is held only if the link, the limit, the ring or the buffers stop the one whose turn it is. With the link up and any bytes waiting, a poll at the deadline gives a notice.
- **One notice.** Each accepted post is owed one notice with its tag. A poll or a withdrawal only gives notices that are owed, and loses none, and a stop gives the rest. The card's packets come first, and then the held ones that fail, by line and oldest first.
- **Expiry.** A poll expires just a line's oldest packets, up to the first that hasn't waited its longest wait. Expiring and feeding don't move the deadline or reset the card.
- **Withdrawals.** A withdrawal gives notices for just the held packets in its range, by line and oldest first, and returns their number. It hands the card none of them and leaves none held, and their bytes fail in their own lines. The other packets keep their order and their ages. It doesn't read the card's status, reset it or move the deadline, and hands an idle card nothing.
- **Cancelled bursts.** A poll or a withdrawal that leaves nothing held leaves no refusal standing, so the limit doesn't rise when the wire runs dry after the card's last packet.
- **The account.** Each line's bytes accepted equal those completed, failed or waiting. Its held bytes are those of its held packets, and within its capacity. The driver's totals are the sums, and a poll, a withdrawal or a stop moves just the bytes that its notices report.
- **Notifications.** When a call returns, the card has been notified of all that it was handed, and a batch, a poll or a withdrawal costs at most one notification.
- **No panics.** Each call ends, and the only panic is the one for full totals. It's meant to come at 2^63 bytes, but with lines that number isn't proved.

### Where the proofs stop
- They're about the calls that the driver makes to the card, and not what the card does with them. Only the driver may use the card, whose operations have to return without panicking. A count that's wrong but believable is trusted.
- A sender has to leave a packet's memory alone until its notice. Every 64-bit address outside the driver's buffers is trusted, since the driver doesn't know what memory the card can read.
- The host has to provide the same card for each of a driver's own calls, and nothing checks that.
- `send` is proved for closures that offer packets with `add` or `post`, and not for one that panics.
- The rules for lines are proved of the code behind `post` and `line_totals`. It's only tested that those two pass on your line, fragments and batch's time unchanged, and give you that code's refusals, failures and totals.
- The host has to poll at the deadline. Running out of memory isn't covered.
- `has_interrupted` is trusted.
- A driver may be dropped without `stop`. The card then goes on reading its packets, which never get a notice.

## What the compiler ensures
The language's own rules keep `add` and `post` on the card that their `send` was given, and stop a sender from swapping them, keeping them, reaching the queue or the lines, or waiting or withdrawing in a batch. tests/two_cards.tests and test/misuse.sh try those.

## What's only tested
- The limit falls when slack has lasted, with only busy time counted, and the exact sizes of its steps.
- From 10 Mb/s to 10 Gb/s, with a refill's round trip of up to 220 µs, it keeps the wire at least 98% busy, and settles within a quarter of what that round trip and two packets need. The ring has to hold that much, and so do the buffers if the packets are flattened.
- However often bursts are withdrawn, expire or are given up, the limit stays within a quarter of what two round trips and two packets need. It stays as short when packets wait for ring slots or buffers.
- On the simulated card, the wire carries the sender's bytes, a healthy card meets its deadlines, and after any run of faults the wire gets busy again, behind a short queue.
- However a host polls and posts, if it says when the card has interrupted, lost interrupts get one reset and then a short queue, and a healthy card gets no reset.
- Which refusal comes first when several apply, and that `send` calls `fill`.
- With lines: that a reset leaves held packets in their places, which line's bytes count as completed and which as failed, and that a call which hands nothing over costs no notification.
- A post or a poll doesn't look through the held packets, whatever their batches' times. test/backlog.stet and test/old_batch.stet hold a million.
- A withdrawal from a million held packets takes less than a second, in test/withdrawal.stet.
- The simulated card itself.

tests/model.tests compares the driver with a plain list that learns its own limit, over generated steps and faults. tests/line_model.tests compares lines with a host that keeps a plain list and makes direct offers. tests/answers.tests gives the driver answers that disagree with each other.

## What's checked at run time
`Options`, `Learning`, `Buffers`, each `Line` and the number of lines are checked as they're made, and the simulated card panics if a driver breaks one of its rules. The build keeps some checks of indexes and overflow in the driver, though they're proved never to fail.
