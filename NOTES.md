# Notes

## Rules that always hold
1. The card never sees part of a packet's descriptor chain.
2. Bytes accepted always equal bytes completed, failed or still waiting, for the driver and for each of its lines.
3. No packet is handed to the card once the learned limit is reached. Only bytes that the card has count against it.
4. No packet is left waiting for a notification that never comes.
5. Every accepted packet gets exactly one notice, and only once the card has let go of its memory. Those that reached the card get theirs in the order that they reached it.
6. What goes on the wire is what the sender gave, flattened or not.
7. A hang, lost interrupts or a change of link never stop or slow the queue for good. Extra polls never hide lost interrupts from a host that says when the card has interrupted, and never get a healthy card reset.
8. No answer from the card makes the driver panic.
9. A packet reaches only the card of the batch that it was offered or posted to, and its notice comes only from that batch's driver.
10. A sender can't swap, replace or keep a driver's queue or lines, or offer or post a packet once its batch has ended.
11. No accepted packet has a byte of its sender's memory inside the driver's buffers, in use or not.
12. No packet is handed to the card while an older one of its line, or any of a more urgent line, is held.
13. After every call, a packet is held only if the card can't take the one whose turn it is. So withdrawing a packet that was waiting for the ring or a buffer lets those behind it go in the same call.
14. Only a poll expires a packet, and never one that the card has.
15. A withdrawal takes only held packets with tags in its range. They're never sent and get no second notice, and those that remain keep their order.
16. A wire that goes idle for lack of traffic, of ring slots or of buffers never builds up a long queue. One that the limit starves raises it, if the sender uses lines or offers again after each poll. Any other direct sender has to set `min_bytes`.

## Other rules
- Empty fragments are skipped, whatever their addresses, and don't count toward the 8 pieces.
- A post's line is checked first, then a packet's size, and then its addresses. Only after those can it be refused. A negative line is `no_such_line` too.
- A direct offer is refused for the first of these that applies: the link is down, the limit is reached, the ring is full, no buffer is free.
- One packet may cross the limit. It's handed over while the card has fewer bytes than the limit, whatever its size, or one that's larger than the limit could never go.
- A packet that's refused isn't counted in any total, and gets no notice.
- A batch is announced even if its closure fails.
- A poll that finds an interrupt overdue teaches the limit nothing, and resets even a card that's idle by then.
- An idle spell or a reset stops slack's clock of 100 ms without starting it over, so short bursts add up.
- A withdrawal that leaves nothing held ends a refusal even if the wire had already run dry. An expiry doesn't, since its poll has learned from the wire first.
- If batches' times are out of order, a packet that's held past its longest wait behind one with a later time may be handed to the card straight after it.
- In a poll or a stop, the card's packets get their notices first. Held packets that fail, there or in a withdrawal, get theirs by line and oldest first.
