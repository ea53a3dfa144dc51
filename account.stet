// The notices that senders get, and the account of their packets' bytes.

// Why the card was reset, or a packet failed. :bad_count means that the card claimed to have sent
// what it was never given, and :missed_interrupt that it sent packets and didn't interrupt in time.
// :expired means that a packet was held too long, and :withdrawn that its host took it back.
// Neither is ever a reset's.
pub type Cause = link_change | hang | missed_interrupt | bad_count | stopped | expired | withdrawn

// A packet fails unless the card gave a believable count that covers it.
pub type Outcome = sent | failed(Cause)

// Tells a sender that the card has let go of a packet's memory.
pub data Notice { tag: u64, size: Int, outcome: Outcome }

// Counts of bytes since the driver started.
pub data Totals { accepted: Int = 0, completed: Int = 0, failed: Int = 0, waiting: Int = 0 }

// The fastest link takes 23 years to carry this much.
internal fn totals_are_full() -> never { panic("the driver has accepted 2^63 bytes") }

// Whether the totals have grown by just the bytes that the new notices report.
internal spec fn Totals.follows(
  self,
  before: Totals,
  notices: [Notice],
  earlier: [Notice],
) -> Bool {
  @accepted == before.accepted
    and @completed - before.completed == sent_bytes(notices) - sent_bytes(earlier)
    and @failed - before.failed == failed_bytes(notices) - failed_bytes(earlier)
}

internal spec fn tags(notices: [Notice]) -> [u64] { notices.map(notice => notice.tag) }

internal spec fn sent_bytes(notices: [Notice]) -> Int {
  notices.sum(notice => if notice.outcome is :sent { notice.size } else { 0 })
}

internal spec fn failed_bytes(notices: [Notice]) -> Int {
  notices.sum(notice => if notice.outcome is :failed(_) { notice.size } else { 0 })
}
