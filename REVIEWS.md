# Reviews

## 2027-01-07, at 0cdd85d
One bug found. Everything was tried through a separate program that adds this package as a user would, on the simulated card.

### Bug: a host that also polls on a timer never recovers from lost interrupts
**Input.** A `LineDriver` with the default `Options` at 1 Gb/s, whose line 1 is kept full of 1,500-byte packets, with 100 bytes posted to line 0 every 50 ms or at the next wake-up. The host posts, calls `card.wait(min(driver.deadline() - now, tick))`, polls, and repeats. So it polls at each interrupt and deadline, and also whenever the card has been silent for `tick`, as README.md advises: "While the card is silent, poll sooner if you need them back on time." After 0.4 s, call `card.inject(:lost_interrupts)`.

**The right answer.** The card is reset, and the wire gets back to full speed behind a short queue, as it does for a host with no timer. Rule 7 of NOTES.md says that lost interrupts "never stop or slow the queue for good". README.md says that `poll` resets the card after a missed interrupt, and that "after any run of faults the wire gets busy again, behind a short queue".

**What it did.** It never reset the card, and no poll returned a cause. Before the fault, each host below had 1,000 Mb/s, a limit of 7,838 bytes and an urgent delay of 0.12 ms. A minute after it:

| `tick` | Resets | Wire, Mb/s | Limit, bytes | Worst delay to an urgent packet's notice |
|-|-|-|-|-|
| no timer | 1 | 1,000 | 7,601 | 0.12 ms |
| 1 ms | 0 | 1,000 | 127,073 | 2 ms |
| 5 ms | 0 | 1,000 | 625,601 | 10 ms |
| 100 ms | 0 | 123 | 1,648,251 | 200 ms |
| 900 ms | 0 | 14 | 1,648,251 | 1.8 s |

At 10 Gb/s, a 5 ms timer left the wire at 2,457 Mb/s. Direct offers fare the same: with a 100 ms timer, a `Driver` was still at 122 Mb/s ten minutes after the fault, with no reset.

### For the owner to decide
README.md or NOTES.md names or allows each of these, but each could hurt a user.
1. **Should one batch with an old time slow later polls?** A line with a longest wait of 1 s held a million packets, and one more was posted with a time 2 s earlier. After that packet had expired, 100 polls took 3.3 s, against 0.008 ms without it. In a busy line of 10,000 packets with a 20 ms wait, one batch that was 30 ms stale made 3 s of traffic cost 5.8 s in place of 0.24 s. One that was 1 ms stale cost nothing. README.md says that a poll looks at more packets then, but not that this outlasts the stale packet.
2. **Should a withdrawal send an overdue packet?** With two buffers, a limit of 100,000 and a longest wait of 5 ms, post three packets of nine pieces and then a plain one. After 500 ms with no poll, withdrawing the third put the fourth on the wire, and its notice said `:sent`.
3. **Should a slow batch count toward a hang?** With a hang timeout of 10 ms, a batch whose time was 11 ms old when it ended left a deadline that had already come. The poll straight after it reported `:hang` and failed the packet, though the card was healthy and had only just been notified.
4. **Should a withdrawal say what the card still has?** This is NOTES.md's open question. With a limit of 100,000, withdrawing three packets straight after their batch returned 0, as for a range that matches nothing, and all three were sent. A host that frees their memory then would send whatever replaces it.
5. **Is it acceptable to trust a wrong count that's believable?** With three packets just handed over, `:wrong_count(3)` gave three `:sent` notices before a byte had left, so their memory was given back while the card still had it.

### What else was tried, with nothing wrong
- README.md's first example, and the demo, whose table matches README.md's.
- 150 random runs of 60,000 posts, polls, withdrawals, hangs, lost interrupts and link changes, with 1 to 8 lines, rings of 8 to 64 and up to 12 pieces. Each packet's memory was overwritten at its notice. The wire carried just the 1.26 million packets reported as sent, with their own bytes, and each accepted packet got one notice.
- The learned limit at 216 mixes of speed (10 Mb/s to 10 Gb/s), packet size and delays up to 220 µs. All kept the wire 98% busy, within README.md's bound on the limit.
- A thousand withdrawals of a thousand packets each, from a million held, took 3 s in all.
- A million held packets took the same memory with 500 empty fragments each as with none.
- Carrying a `NoWait` out of `without_waiting` in a failure doesn't compile.

### What's called proved
In a scratch copy with these three slips at once, `stet prove` still proved every claim. README.md now says that they aren't covered.
- `LineDriver.send` answers `:line_full` to every post to line 5.
- `line_totals(6)` reads line 0.
- A post panics as if the totals were full once 2^40 bytes have been accepted, and not 2^63.
