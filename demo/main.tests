fn median(delays: [Duration]) -> Duration { delays.sorted()[delays.size / 2] }

test "a learned limit gets urgent packets out far sooner, and the download is no slower" {
  var full = Host(Learning { min_bytes: 1 << 30 }), learned = Host(Learning {})
  full.run(200ms)
  learned.run(200ms)
  expect median(full.delays) > 6ms
  expect learned.delays.size == 40 and learned.delays.all(delay => delay < 200us)
  expect learned.card.sent_bytes >= full.card.sent_bytes * 99 / 100
}

test "an urgent packet that's lost in a hang is sent again" {
  var host = Host(Learning {})
  host.card.inject(:stuck_transmitter)
  host.run(200ms)
  expect host.driver.totals().failed > 0
  expect host.delays.size == 40
}
