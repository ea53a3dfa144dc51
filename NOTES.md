# Notes

## Rules that always hold
1. The card never sees part of a packet's descriptor chain.
2. Bytes accepted always equal bytes completed, failed or still waiting.
3. No packet is added once the learned limit is reached.
4. No packet is left waiting for a notification that never comes.
5. Every accepted packet gets exactly one notice, in order, and only once the card has let go of its memory.
6. What goes on the wire is what the sender gave, flattened or not.
7. A hang, lost interrupts or a change of link never stop or slow the queue for good.
8. No answer from the card makes the driver panic.
9. A packet reaches only the card of the batch that it was offered to, and its notice comes only from that batch's driver.
10. A sender can't swap, replace or keep a driver's queue, or offer a packet once its batch has ended.
11. No accepted packet has a byte of its sender's memory inside the driver's buffers, in use or not.

## Other rules
- Empty fragments are skipped, whatever their addresses, and don't count toward the 8 pieces.
- A packet's size is checked first, and its addresses next. Then it's refused for the first of these that applies: the link is down, the limit is reached, the ring is full, no buffer is free.
- One packet may cross the limit. It's added while fewer bytes than the limit are waiting, whatever its size, or one that's larger than the limit could never go.
- A packet that's bad or refused isn't counted in any total, and gets no notice.
- A batch is announced even if its closure fails, and a batch that adds nothing costs no notification.
- The card has hung if it holds packets and finishes none for the hang timeout (1 s by default) plus the time that the largest packet takes on the wire.
- A host that sleeps past the deadline looks like a card that has stopped interrupting. If everything has been sent by then, the card is reset, which costs no packet.
- A reset fails the packets that hadn't left, and the driver doesn't resend them. That lets a sender put urgent packets first again.
- A reset keeps the learned limit unless it finds the link at another speed, or down.
- After an impossible count, every packet that has had no notice fails, even one that may have left.
- The limit rises only after a refusal, so a sender that stops at `limit()` by itself never raises it.
- A wire that's idle for lack of traffic, or because the ring or the buffers are full, doesn't raise the limit.
- A packet that meets both the limit and a full ring, or no free buffer, counts as refused by the limit. So a wire that runs dry there does raise it.
- Only time between two polls with the wire busy throughout counts toward slack's 100 ms. An idle spell or a reset stops that clock without starting it over, so short bursts add up.
