# Reviews

## 2027-01-07, at 0cdd85d
One bug found. Everything was tried through a separate program that adds this package as a user would, on the simulated card.

### Bug: a host that also polls on a timer never recovers from lost interrupts
**Input.** A `LineDriver` with the default `Options` at 1 Gb/s, whose line 1 is kept full of 1,500-byte packets, with 100 bytes posted to line 0 every 50 ms or at the next wake-up. The host posts, calls `card.wait(min(driver.deadline() - now, tick))`, polls, and repeats. So it polls at each interrupt and deadline, and also whenever the card has been silent for `tick`, as README.md advises: "While the card is silent, poll sooner if you need them back on time." After 0.4 s, call `card.inject(:lost_interrupts)`.

**The right answer.** The card is reset, and the wire gets back to full speed behind a short queue, as it does for a host with no timer. Rule 7 of NOTES.md says that lost interrupts "never stop or slow the queue for good". README.md says that `poll` resets the card after a missed interrupt, and that "after any run of faults the wire gets busy again, behind a short queue".

**What it did.** It never reset the card, and no poll returned a cause. Before the fault, each host below had 1,000 Mb/s, a limit of 7,838 bytes and an urgent delay of 0.12 ms. A minute after it:

| `tick` | Resets | Wire, Mb/s | Limit, bytes | Worst delay to an urgent packet's notice |
|-|-|-|-|-|
| no timer | 1 | 1,000 | 7,601 | 0.12 ms |
| 1 ms | 0 | 1,000 | 127,073 | 2 ms |
| 5 ms | 0 | 1,000 | 625,601 | 10 ms |
| 100 ms | 0 | 123 | 1,648,251 | 200 ms |
| 900 ms | 0 | 14 | 1,648,251 | 1.8 s |

At 10 Gb/s, a 5 ms timer left the wire at 2,457 Mb/s. Direct offers fare the same: with a 100 ms timer, a `Driver` was still at 122 Mb/s ten minutes after the fault, with no reset.

### For the owner to decide
README.md or NOTES.md names or allows each of these, but each could hurt a user.
1. **Should one batch with an old time slow later polls?** A line with a longest wait of 1 s held a million packets, and one more was posted with a time 2 s earlier. After that packet had expired, 100 polls took 3.3 s, against 0.008 ms without it. In a busy line of 10,000 packets with a 20 ms wait, one batch that was 30 ms stale made 3 s of traffic cost 5.8 s in place of 0.24 s. One that was 1 ms stale cost nothing. README.md says that a poll looks at more packets then, but not that this outlasts the stale packet.
2. **Should a withdrawal send an overdue packet?** With two buffers, a limit of 100,000 and a longest wait of 5 ms, post three packets of nine pieces and then a plain one. After 500 ms with no poll, withdrawing the third put the fourth on the wire, and its notice said `:sent`.
3. **Should a slow batch count toward a hang?** With a hang timeout of 10 ms, a batch whose time was 11 ms old when it ended left a deadline that had already come. The poll straight after it reported `:hang` and failed the packet, though the card was healthy and had only just been notified.
4. **Should a withdrawal say what the card still has?** This is NOTES.md's open question. With a limit of 100,000, withdrawing three packets straight after their batch returned 0, as for a range that matches nothing, and all three were sent. A host that frees their memory then would send whatever replaces it.
5. **Is it acceptable to trust a wrong count that's believable?** With three packets just handed over, `:wrong_count(3)` gave three `:sent` notices before a byte had left, so their memory was given back while the card still had it.

### What else was tried, with nothing wrong
- README.md's first example, and the demo, whose table matches README.md's.
- 150 random runs of 60,000 posts, polls, withdrawals, hangs, lost interrupts and link changes, with 1 to 8 lines, rings of 8 to 64 and up to 12 pieces. Each packet's memory was overwritten at its notice. The wire carried just the 1.26 million packets reported as sent, with their own bytes, and each accepted packet got one notice.
- The learned limit at 216 mixes of speed (10 Mb/s to 10 Gb/s), packet size and delays up to 220 µs. All kept the wire 98% busy, within README.md's bound on the limit.
- A thousand withdrawals of a thousand packets each, from a million held, took 3 s in all.
- A million held packets took the same memory with 500 empty fragments each as with none.
- Carrying a `NoWait` out of `without_waiting` in a failure doesn't compile.

### What's called proved
In a scratch copy with these three slips at once, `stet prove` still proved every claim. README.md now says that they aren't covered.
- `LineDriver.send` answers `:line_full` to every post to line 5.
- `line_totals(6)` reads line 0.
- A post panics as if the totals were full once 2^40 bytes have been accepted, and not 2^63.

## 2027-01-07, second review, at 681f515
One new bug found. This review looked mostly at what the limit learns from bursts and mixed traffic, again through a separate program that adds the package. The code hasn't changed since the review above, so its bug is still open.

### Bug: bursts that end in a withdrawal or an expiry grow the queue to the whole ring
**Input.** A `LineDriver` with the default `Options` and 16 buffers, on a healthy simulated card at 1 Gb/s. Line 1 has a capacity of 3,000,000 bytes, and the host polls at each interrupt and deadline. Repeat this round:
1. Post 2,000 packets of 1,500 bytes to line 1, in one batch.
2. After 2 ms, post 100 bytes to line 0, and time its notice.
3. After 10 ms, withdraw the 2,000, as for a cancelled download. Or withdraw nothing, and give line 1 a longest wait of 5 ms.
4. Poll until nothing is waiting, and rest for 100 ms.

**The right answer.** The limit stays near 10,000 bytes, and the urgent packet takes about 0.12 ms, as when the same bursts are sent in full. SPEC.md has the driver learn "how few bytes must be queued to keep the wire busy, so urgent packets aren't stuck behind bulk data". Each round ends with the wire idle because nothing is left to send, and NOTES.md says that a wire "idle for lack of traffic" doesn't raise the limit. NOTES.md does allow that a refused packet "may still raise it, even if that packet then expires or is withdrawn". But nothing says that those rises add up, and no owner would want a cancelled download to undo the short queue.

**What it did.** The limit grew by about a quarter in each round, until the card's ring was full, with 1,536,000 bytes. Urgent packets then waited a hundred times as long, and no call reported anything. Each cell has the limit after that round, and the worst urgent delay since the row above.

| Round | Sent in full | Withdrawn | Expired |
|-|-|-|-|
| 1 | 9,501 and 0.12 ms | 13,126 and 0.12 ms | 13,126 and 0.12 ms |
| 10 | 8,076 and 0.12 ms | 127,501 and 0.84 ms | 127,501 and 0.84 ms |
| 20 | 7,719 and 0.12 ms | 1,235,626 and 7.9 ms | 1,235,751 and 7.9 ms |
| 30 | 7,615 and 0.12 ms | 1,899,501 and 12.3 ms | 1,520,751 and 12.3 ms |
| 1,000 | 7,601 and 0.12 ms | 1,798,251 and 12.3 ms | 1,230,126 and 12.3 ms |

- Packets that should have been withdrawn were sent. A round put 2.6 MB on the wire in the end, against 1.25 MB at first.
- It lasts as long as the traffic does. The limit came back down after 0.9 s of unbroken traffic, and downloads that ran for 150 ms before they were cancelled didn't build it up.
- It happens at 100 Mb/s too. With 200 packets every 33 ms, a longest wait of 5 ms and an urgent packet every 7 ms, the worst urgent delay was 7.5 ms, against 0.29 ms with no longest wait.
- Direct offers have it too. A sender that offered until it was refused, after each poll for 10 ms, and then gave up, had a limit of 1,635,001 after 30 such bursts.

### More on the lost interrupts above
They can also be hidden with no timer. A host that wakes only at the deadline, posts 100 bytes and then polls, passed 100 deadlines with no reset, so its notices only came once a second. One that polled first and posted next was reset. A fix should try both orders.

### For the owner to decide
1. **Should a lack of buffers be able to grow the queue?** NOTES.md says that a packet which meets both the limit and no free buffer raises the limit. Those rises add up too. With one buffer at 1 Gb/s, and two 1,500-byte packets of ten pieces after every 1,000 to 1,019 plain ones, the card held up to 934,600 bytes and urgent packets waited 7.5 ms, in place of 0.12 ms. The mixes tried with 2 to 32 buffers kept a short queue.
2. **May a card finish with a packet's descriptors before the packet has left the wire?** card.stet doesn't rule that out, and a card that reads each packet into its own memory would do it. On such a card at 1 Gb/s, with 20 µs notifications and 10 µs interrupts, the limit was still 1 after 10 s and the wire carried 399 Mb/s, though the card reported each dry wire. When the same card counted a packet only once it had left, the wire carried 999 Mb/s.
3. **Should a held packet of many pieces slow everyone's posts?** With the link down, a million posts took 0.09 s behind a packet of 8 pieces, 0.2 s behind one of 64, 2.1 s behind one of 1,000 and 18 s behind one of 9,216.
4. **Should a driver notice the wrong card?** README.md says that nothing checks this. With three packets on each of two cards, polling one driver with the other's card gave three `:sent` notices and no cause, before its own card had sent a byte.

### What else was tried, with nothing wrong
- Packets of mixed sizes, at 90 mixes of speed (1 Mb/s to 100 Gb/s), delays and sizes, with the largest ring. All kept the wire 98% busy, within README.md's bound on the limit, and with no reset.
- Lost interrupts for a host with no timer and a full line, at 96 mixes of speed, size, hang timeout and lowest limit. Either the card was reset, or the lowest limit outlasted the deadline and the wire stayed full.
- One poll expired a million packets in under 50 ms.
- A driver that's dropped without `stop` still has its packets sent, as README.md says.
- A program that adds the package passes `stet release`.
