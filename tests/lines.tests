import sim
import tasks
import ../card { Card }
import ../shortq { Fragment, Line, LineTotals, Options, Posting, Totals, without_waiting }
import ./line_rig { LineRig, Post, ended, posts, smallest, wire_of }
import ./polling { Polling, either_host }
import ./rig { fixed_at }

test "an urgent packet passes those that are held, and not those that the card has" {
  var rig = LineRig()
  batch = posts(line: 1, 1, 4) + [Post(line: 0, tag: 5, [100])]
  expect rig.send(batch) == List.filled(5, Posting.accepted)
  expect rig.card.notifications == 1
  expect rig.driver.line_totals(1) == LineTotals { accepted: 6000, waiting: 6000, held: 3000 }
  expect rig.driver.line_totals(0) == LineTotals { accepted: 100, waiting: 100, held: 100 }

  rig.drain()
  expect rig.card.captured == wire_of(batch, [1, 2, 5, 3, 4])
  expect rig.told() == ended([1, 2, 5, 3, 4], :sent)
  expect rig.driver.line_totals(1) == LineTotals { accepted: 6000, completed: 6000 }
  expect rig.driver.line_totals(0) == LineTotals { accepted: 100, completed: 100 }
  expect rig.driver.totals() == Totals { accepted: 6100, completed: 6100 }
}

test "a line holds up to its capacity, and a post's line and packet are checked first" {
  var rig = LineRig()
  expect rig.send(posts(line: 1, 1, 9)) == List.filled(8, Posting.accepted) + [:line_full]
  expect rig.send([Post(line: 1, tag: 10, [216]), Post(line: 1, tag: 11, [1]), Post(0, tag: 12)])
    == [:accepted, :line_full, :accepted]

  in_buffers = [Fragment { address: 65_536, size: 90 }]
  expect rig.send([Post { line: 1, tag: 13, fragments: in_buffers }]) fails :bad_address
  expect rig.send([Post(line: 1, tag: 14, [9217])]) fails :too_large
  expect rig.send([Post(line: 1, tag: 15, [])]) fails :empty
  expect rig.send([Post(line: each(2, -1), tag: 16, [])]) fails :no_such_line
  expect rig.card.notifications == 1
  expect rig.driver.totals() == Totals { accepted: 13_716, waiting: 13_716 }

  rig.drain()
  expect rig.told() == ended([1, 2, 12, 3, 4, 5, 6, 7, 8, 10], :sent)
}

test "nothing goes in place of a packet that the ring has no room for" {
  var rig = LineRig(options: Options { ..fixed_at(100_000), ring_size: 8 })
  batch = [
    Post(line: 1, tag: 1, List.filled(5, 10)),
    Post(line: 0, tag: 2, List.filled(4, 10)),
    Post(line: 1, tag: 3),
  ]

  rig.send(batch)
  rig.sleep(1ms)
  expect rig.card.captured == wire_of(batch, [1])
  rig.poll(has_interrupted: true)
  rig.drain()
  expect rig.card.captured == wire_of(batch, [1, 2, 3])
}

test "a packet that waits for a buffer keeps its own fragments, and only holds up its turn" {
  var rig = LineRig(options: fixed_at(100_000))
  batch = [1, 2, 3].map(tag => Post(line: 1, tag, List.filled(9, 10)))
    + [Post(line: 1, tag: 4), Post(line: 0, tag: 5)]

  now = rig.card.now()
  with Card = edit rig.card {
    without_waiting(no_wait => rig.driver.send(now, no_wait, post => {
      var reused = List<Fragment>()
      for Post { line, tag, fragments } in batch {
        reused.clear()
        reused.extend(fragments)
        expect post(line, tag, reused) == :accepted
      }
    }))
  }

  rig.sleep(1ms)
  expect rig.card.captured == wire_of(batch, [1, 2, 5])
  rig.poll(has_interrupted: true)
  rig.drain()
  expect rig.card.captured == wire_of(batch, [1, 2, 5, 3, 4])
}

test "each of eight lines waits for those above it" {
  var rig = LineRig(List.filled(8, smallest), fixed_at(1))
  rig.send([7, 7, 3, 5, 0, 6, 1, 4, 2].map(line => Post(line, tag: line)))
  rig.drain()
  expect rig.told() == ended([7, 0, 1, 2, 3, 4, 5, 6, 7], :sent)
}

test "a batch or a poll only notifies the card if it hands something over" {
  var rig = LineRig()
  rig.host_kind = either_host()
  rig.send(posts(line: 1, 1, 2))
  rig.send(posts(line: 1, 3, 4))
  rig.poll(has_interrupted: false)
  expect rig.card.notifications == 1
  rig.step()
  expect rig.card.notifications == 2
  rig.step()
  expect rig.card.notifications == 2 and rig.notices.size == 4
}

test "a batch of posts that fails is still announced" {
  var rig = LineRig()
  expect rig.send(posts(line: 1, 1, 3) + [Post(line: 2, tag: 4)]) fails :no_such_line
  expect rig.card.notifications == 1
  rig.drain()
  expect rig.told() == ended([1, 2, 3], :sent)
}

test "a line that isn't there has no totals" {
  expect LineRig().driver.line_totals(each(-1, 2)) fails :no_such_line
}

test "a reset fails what the card had, each in its own line, and feeds what was held" {
  var rig = LineRig()
  batch = [Post(line: 1, tag: 1), Post(line: 0, tag: 2, [1600]), Post(1, tag: 3), Post(0, tag: 4)]
  rig.send(batch)
  rig.card.change_link(100)
  expect rig.step() == :link_change
  expect rig.told() == ended([1, 2], :failed(:link_change)) and rig.card.notifications == 2
  expect rig.driver.line_totals(0) == LineTotals { accepted: 3100, failed: 1600, waiting: 1500 }
  expect rig.driver.line_totals(1) == LineTotals { accepted: 3000, failed: 1500, waiting: 1500 }

  rig.drain()
  expect rig.card.captured == wire_of(batch, [4, 3])
  expect rig.driver.totals() == Totals { accepted: 6100, completed: 3000, failed: 3100 }
}

test "stopping fails the card's packets, and then those that are held, by line" {
  var rig = LineRig()
  rig.send(posts(line: 1, 1, 4) + [Post(line: 0, tag: 5, [100])])
  (totals, told) = rig.stop()
  expect told == ended([1, 2, 5, 3, 4], :failed(:stopped))
  expect totals == Totals { accepted: 6100, failed: 6100 }
}

test "stopping counts what had left as sent, and hands nothing more over" {
  var rig = LineRig()
  rig.send(posts(line: 1, 1, 5))
  rig.step()
  _ = rig.card.wait(15us)
  (totals, told) = rig.stop()
  expect told == ended([1, 2, 3], :sent) + ended([4, 5], :failed(:stopped))
  expect totals == Totals { accepted: 7500, completed: 4500, failed: 3000 }
}

test "a driver has 1 to 8 lines, each with room for any packet and no wait of zero" {
  sim.allow_panics(2)
  count = each(0, 9)
  (capacity, wait) = each((9215, 1us), (9216, 0s))
  expect tasks.isolated(() => _ = LineRig(List.filled(count, smallest))) fails _
  expect tasks.isolated(() => Line { capacity, longest_wait: wait }) fails _
  expect tasks.isolated(() => Line { capacity: 9216, longest_wait: 1us }).capacity == 9216
}
