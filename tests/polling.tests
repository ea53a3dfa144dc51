// How a host waits and polls, for every rig.

import ../shortq { Cause }

// A host that doesn't say leaves `has_interrupted` out of its polls, as those that were written
// before that parameter do.
pub type HostKind = says | does_not_say

// For a test that polls when the card hasn't interrupted, which is where the two kinds differ.
pub fn either_host() -> HostKind { each(HostKind.all) }

pub trait Polling {
  now(self) -> MonotonicTime

  // When the host polls if the card stays silent.
  poll_by(self) -> MonotonicTime

  // Lets time pass until the card interrupts, and returns whether it did.
  wait(edit self, longest: Duration) -> Bool
  poll(edit self, has_interrupted: Bool) -> ignorable Cause?
}

// Waits for an interrupt or the time to poll by, and polls.
pub fn Polling.step(edit self) -> ignorable Cause? { @step_until(MonotonicTime.distant_future()) }

// The same, but it doesn't poll if `end` comes first.
fn Polling.step_until(edit self, end: MonotonicTime) -> ignorable Cause? {
  poll_by = @poll_by()
  has_interrupted = @wait(max(min(poll_by, end) - @now(), 0s))
  if has_interrupted or @now() >= poll_by { @poll(has_interrupted) } else { none }
}

pub fn Polling.run_until(edit self, end: MonotonicTime) {
  while @now() < end { @step_until(end) }
}

// Lets time pass with no poll, and returns whether the card interrupted meanwhile.
pub fn Polling.sleep(edit self, length: Duration) -> ignorable Bool {
  end = @now() + length
  var has_interrupted = false
  while @wait(end - @now()) { has_interrupted = true }
  has_interrupted
}

pub fn Polling.poll_after(edit self, length: Duration) -> ignorable Cause? {
  has_interrupted = @sleep(length)
  @poll(has_interrupted)
}

// Answers interrupts until the card has been quiet for 100 ms.
pub fn Polling.drain(edit self) {
  while @wait(100ms) { @poll(has_interrupted: true) }
}
