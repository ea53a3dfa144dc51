# Notes

## Rules that always hold
1. The card never sees part of a packet's descriptor chain.
2. Bytes accepted always equal bytes completed, failed or still waiting, for the driver and for each of its lines.
3. No packet is handed to the card once the learned limit is reached. Only bytes that the card has count against it.
4. No packet is left waiting for a notification that never comes.
5. Every accepted packet gets exactly one notice, and only once the card has let go of its memory. Those that reached the card get theirs in the order that they reached it.
6. What goes on the wire is what the sender gave, flattened or not.
7. A hang, lost interrupts or a change of link never stop or slow the queue for good. Extra polls never hide lost interrupts from a host that says when the card has interrupted, and never get a healthy card reset.
8. No answer from the card makes the driver panic.
9. A packet reaches only the card of the batch that it was offered or posted to, and its notice comes only from that batch's driver.
10. A sender can't swap, replace or keep a driver's queue or lines, or offer or post a packet once its batch has ended.
11. No accepted packet has a byte of its sender's memory inside the driver's buffers, in use or not.
12. No packet is handed to the card while an older one of its line, or any of a more urgent line, is held.
13. After every call, a packet is held only if the card can't take the one whose turn it is. So withdrawing a packet that was waiting for the ring or a buffer lets those behind it go in the same call.
14. Only a poll expires a packet, and never one that the card has.
15. A withdrawal takes only held packets with tags in its range. They're never sent and get no second notice, and those that remain keep their order.
16. A wire that goes idle for lack of traffic, of ring slots or of buffers never builds up a long queue. One that the limit starves raises it, if the sender uses lines or offers again after each poll. Any other direct sender has to set `min_bytes`.

## Other rules
- Empty fragments are skipped, whatever their addresses, and don't count toward the 8 pieces.
- A packet's size is checked first, and its addresses next. Then a direct offer is refused for the first of these that applies: the link is down, the limit is reached, the ring is full, no buffer is free.
- One packet may cross the limit. It's handed over while the card has fewer bytes than the limit, whatever its size, or one that's larger than the limit could never go.
- A packet that's bad or refused isn't counted in any total, and gets no notice.
- A batch is announced even if its closure fails, and a batch, a poll or a withdrawal that hands nothing over costs no notification.
- The card has hung if it holds packets and finishes none for the hang timeout (1 s by default) plus the time that the largest packet takes on the wire.
- A host that sleeps past the deadline looks like a card that has stopped interrupting. If everything has been sent by then, the card is reset, which costs no packet.
- An overdue interrupt comes after an impossible count and a change of link as a reset's cause, and before a hang. That poll teaches the limit nothing, and it resets even a card that's idle by then.
- A reset fails the packets that the card had and hadn't sent, and the driver doesn't resend them. That lets a sender put urgent packets first again. Held packets keep their places and their ages.
- A reset keeps the learned limit unless it finds the link at another speed, or down.
- After an impossible count, every packet of the card's that has had no notice fails, even one that may have left.
- The limit rises only after a refusal, so a sender that stops at `limit()` by itself never raises it.
- A packet that meets both the limit and a full ring, or no free buffer, is answered `limit_reached`, but that refusal can't raise the limit.
- Only time between two polls with the wire busy throughout counts toward slack's 100 ms. An idle spell or a reset stops that clock without starting it over, so short bursts add up.
- A post's line is checked first, then its size and its addresses, and then the line's room. A negative line is `no_such_line` too.
- Only held bytes count against a line's capacity. A post that fails or is refused feeds nothing, and teaches the limit nothing.
- A held packet's refusal stops counting once a withdrawal or an expiry leaves nothing held, even if the wire had run dry before a withdrawal and no poll had seen that.
- If batches' times are out of order, a packet can be held past its longest wait behind one with a later time, and may then be handed to the card straight after it.
- The deadline doesn't come early for an expiry. So a packet can be held past its longest wait until the next poll, and a post or a withdrawal meanwhile may hand it to the card.
- In a poll or a stop, the card's packets get their notices first, and then the held packets that fail, by line and oldest first.
