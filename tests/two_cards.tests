// A host that forwards packets has a batch open on each of two cards.

import ../card { Card }
import ../shortq { Admission, Fragment, Learning, Notice, Options, without_waiting }
import ./line_rig { LineRig, Post, ended, posts, wire_of }
import ./polling { Polling, either_host }
import ./rig { Pieces, Rig, contents, packet }

type Side = outer | inner
data Offer { side: Side, tag: u64, fragments: List<Fragment> }

// Opens a batch on `inner` inside one on `outer`, and makes every offer from there.
fn forward(edit outer: Rig, edit inner: Rig, offers: [Offer]) -> ignorable List<Admission> {
  var answers = List<Admission>()
  (outer_now, inner_now) = (outer.card.now(), inner.card.now())
  with Card = edit outer.card {
    without_waiting(no_wait => outer.driver.send(outer_now, no_wait, add_outer => {
      with Card = edit inner.card {
        inner.driver.send(inner_now, no_wait, add_inner => {
          for Offer { side, tag, fragments } in offers {
            answers.push(match side {
              :outer => add_outer(tag, fragments)
              :inner => add_inner(tag, fragments)
            })
          }
        })
      }
    }))
  }

  answers
}

fn sent(tag: u64, size: Int) -> Notice { Notice { tag, size, outcome: :sent } }

test "in nested batches, each card sends its own packets, for one notification" {
  var a = Rig.roomy(), b = Rig.roomy()
  forward(edit a, edit b, [
    Offer { side: :outer, tag: 1, fragments: packet([100]) },
    Offer { side: :inner, tag: 2, fragments: packet([200]) },
    Offer { side: :outer, tag: 3, fragments: packet([300]) },
  ])

  expect a.card.notifications == 1 and b.card.notifications == 1
  a.drain()
  b.drain()
  expect a.card.captured == [packet([100]), packet([300])].map(contents)
  expect a.notices == [sent(1, 100), sent(3, 300)]
  expect b.card.captured == [contents(packet([200]))]
  expect b.notices == [sent(2, 200)]
}

test "a packet is flattened in the memory of its own batch's card" {
  var a = Rig.roomy(), b = Rig.roomy()
  a.card.memory[..90].fill(1)
  b.card.memory[..90].fill(2)
  untouched = copy b.card
  forward(edit a, edit b, [
    Offer {
      side: :outer,
      tag: 1,
      fragments: List.filled_by(9, at => Fragment { address: u64(10 * at), size: 10 }),
    },
  ])

  a.drain()
  expect a.card.captured == [List.filled(90, u8(1))]

  // A write would show in its ring, a copy in its memory, and a notification in its count.
  expect b.card == untouched
}

test "a failure that ends both batches leaves each one announced" {
  var a = Rig.roomy(), b = Rig.roomy()
  offers = [
    Offer { side: :outer, tag: 1, fragments: packet([100]) },
    Offer { side: :inner, tag: 2, fragments: packet([200]) },
    Offer { side: :outer, tag: 3, fragments: [] },
  ]

  expect forward(edit a, edit b, offers) fails :empty
  expect a.card.notifications == 1 and b.card.notifications == 1
  a.drain()
  b.drain()
  expect a.card.captured == [contents(packet([100]))]
  expect b.card.captured == [contents(packet([200]))]
}

test "each card and its driver do just what they would alone" (rounds: List<List<(Side, Pieces)>>) {
  options = Options { ring_size: 16, learning: Learning { min_bytes: 5000 } }
  host_kind = either_host()
  var nested = [Rig { ..Rig(options), host_kind }, Rig { ..Rig(options), host_kind }]
  var alone = [Rig { ..Rig(options), host_kind }, Rig { ..Rig(options), host_kind }]
  for round in rounds {
    var offers = List<Offer>()
    for at, (side, pieces) in round {
      fragments = packet(pieces.map(size => Int(size)) + [1], start: at * 13 % 20_000)
      offers.push(Offer { side, tag: u64(at), fragments })
    }

    answers = forward(edit nested[0], edit nested[1], offers)
    for at, side in Side.all {
      own = offers.filter(offer => offer.side == side)
      var unused = Rig()
      expect own.map(offer => answers[Int(offer.tag)])
        == forward(edit unused, edit alone[at], own.map(offer => Offer { ..offer, side: :inner }))

      nested[at].step()
      alone[at].step()
      expect nested[at].card == alone[at].card
      expect nested[at].notices == alone[at].notices
    }
  }
}

// Opens a batch on `inner` inside one on `outer`, and makes every post from there.
fn forward_posts(edit outer: LineRig, edit inner: LineRig, batch: [(Side, Post)]) {
  (outer_now, inner_now) = (outer.card.now(), inner.card.now())
  with Card = edit outer.card {
    without_waiting(no_wait => outer.driver.send(outer_now, no_wait, post_outer => {
      with Card = edit inner.card {
        inner.driver.send(inner_now, no_wait, post_inner => {
          for (side, Post { line, tag, fragments }) in batch {
            answer = match side {
              :outer => post_outer(line, tag, fragments)
              :inner => post_inner(line, tag, fragments)
            }

            expect answer == :accepted
          }
        })
      }
    }))
  }
}

test "posts go to their own cards, even if a failure ends both batches" {
  var a = LineRig(), b = LineRig()
  for_a = posts(line: 1, 1, 3)
  for_b = Post(line: 0, tag: 4)
  batch =
    for_a.map(post => (Side.outer, post)) + [(:inner, for_b), (:outer, Post(line: 0, tag: 5, []))]

  expect forward_posts(edit a, edit b, batch) fails :empty
  expect a.card.notifications == 1 and b.card.notifications == 1
  a.drain()
  b.drain()
  expect a.card.captured == wire_of(for_a, [1, 2, 3]) and a.told() == ended([1, 2, 3], :sent)
  expect b.card.captured == wire_of([for_b], [4]) and b.told() == [(4, :sent)]
}

test "a post writes and copies only to its own batch's card" {
  var a = LineRig(), b = LineRig()
  batch = [Post(line: 1, tag: 1, List.filled(9, 10))] + posts(line: 1, 2, 5)
  untouched = copy b.card
  forward_posts(edit a, edit b, batch.map(post => (Side.outer, post)))
  a.drain()
  expect a.card.captured == wire_of(batch, [1, 2, 3, 4, 5])
  expect b.card == untouched
}
