fn at(elapsed: Duration) -> MonotonicTime { MonotonicTime.distant_past() + elapsed }

fn limit_of(bytes: LimitBytes) -> Limit { Limit { learning: Learning {}, bytes } }

test "starvation raises the limit a quarter past the backlog that fell short, and only once" {
  var limit = Limit(Learning {})
  limit.note_starvation(4000)
  expect limit.bytes == 5001
  limit.note_starvation(4000)
  limit.note_starvation(1000)
  expect limit.bytes == 5001
}

test "slack that lasts costs the limit half of the least that was seen" {
  var limit = limit_of(10_000)
  limit.note_busy(at(0ms), 2000)
  limit.note_busy(at(50ms), 6000)
  limit.note_busy(at(99ms), 2000)
  expect limit.bytes == 10_000
  limit.note_busy(at(100ms), 2000)
  expect limit.bytes == 8000
  limit.note_busy(at(101ms), 2000)
  expect limit.bytes == 8000
}

test "starvation, or a poll with no slack, starts the wait again" {
  var limit = limit_of(10_000)
  limit.note_busy(at(0ms), 2000)
  if each(true, false) { limit.note_starvation(100) } else { limit.note_busy(at(50ms), 10_000) }
  limit.note_busy(at(100ms), 2000)
  limit.note_busy(at(199ms), 2000)
  expect limit.bytes == 10_000
  limit.note_busy(at(200ms), 2000)
  expect limit.bytes == 6000
}

test "a pause stops the wait, which then goes on from where it was" {
  var limit = limit_of(10_000)
  limit.note_busy(at(0ms), 6000)
  limit.note_busy(at(60ms), 2000)
  limit.note_pause()
  limit.note_busy(at(1000ms), 2000)
  limit.note_busy(at(1039ms), 2000)
  expect limit.bytes == 10_000
  limit.note_busy(at(1040ms), 2000)
  expect limit.bytes == 8000
}

test "the limit keeps within its bounds" {
  var limit = Limit(Learning { min_bytes: 3000, max_bytes: 4000 })
  expect limit.bytes == 3000
  limit.note_starvation(0xffff_ffff)
  expect limit.bytes == 4000
  limit.note_busy(at(0s), 1)
  limit.note_busy(at(1s), 1)
  expect limit.bytes == 3000
}
