// A wire that goes idle for any reason but the limit mustn't make the queue long.

import ../shortq { Line }
import ./host { Host }
import ./rig { packet }

test "an occasional pair of packets that wait for the one buffer leaves the queue short" {
  set_time_limit(120s)
  var host = Host(Line { capacity: 30_000_000 }, buffer_count: 1), runs = 0
  for _ in 0..20_000 {
    if host.held() < 2_000_000 {
      host.post(1000 + runs % 20)
      host.post(2, packet(List.filled(10, 150)))
      runs += 1
    }

    host.post_urgent()
    host.run_until(host.now() + 1ms)
  }

  expect host.seen.most_on_card <= 20_000
  expect host.seen.worst_urgent_delay <= 250us
  expect host.wire_megabits() >= 980
}
