// The tests of both drivers are in tests/. This has what they can't reach from there.

// The model in line_model.tests makes direct offers in place of lines, so it has to say when a
// refused packet has gone, as lines do.
pub fn forget_refusal(edit driver: Driver) { driver.queue.forget_refusal() }
