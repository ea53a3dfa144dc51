#!/bin/sh
# Checks that a sender can do nothing with a batch but offer or post packets to it while it's open.
# Each other use has to be refused by the compiler, as it would be in a user's project.

mkdir -p tmp
program=tmp/misuse.stet
trap 'rm -f $program' EXIT
status=0

# Checks a host that runs the statements $1 inside two nested batches, a and b, and declares $2. The
# expression $driver makes each of its drivers.
check() {
  cat > $program <<END
import shortq {
  Admission, BadLine, BadPacket, Buffers, Driver, Fragment, Line, LineDriver, NoWait, Posting,
  without_waiting,
}
import shortq/card { Card }
import shortq/simulated { SimulatedCard }
$2

fn main() {
  now = Clock.monotonic()
  buffers = Buffers { address: 65_536, count: 2 }
  packet = [Fragment { address: 0, size: 100 }]
  with Card = SimulatedCard() {
    var first = $driver
    without_waiting(no_wait => first.send(now, no_wait, a => {
      with Card = SimulatedCard() {
        var second = $driver
        second.send(now, no_wait, b => { $1 })
      }
    }))
  }
}
END
  stet check $program 2>&1
}

# Takes the code of the error that's expected, and then the arguments of `check`.
refuses() {
  if report=$(check "$2" "$3"); then
    echo "This compiles: $2 $3"
    status=1
  elif ! echo "$report" | grep -q "^$program:.*: error: $1:"; then
    echo "This isn't refused as $1: $2 $3"
    echo "$report"
    status=1
  fi
}

driver='Driver(now, buffers)'
report=$(check '_ = a(1, packet); _ = b(2, packet)') || { echo "$report"; exit 1; }

# What a batch lends can't be swapped, replaced or kept.
refuses function-stored 'swap(edit a, edit b)'
refuses function-stored 'a = b'
refuses function-stored '_ = [a]'
refuses function-stored '_ = Kept { add: (tag, fragments) => a(tag, fragments) }' \
  'data Kept { add: later fn(u64, [Fragment]) -> Admission fails BadPacket }'

# There's no other way to a queue.
refuses private-field '' 'fn mix(edit x: Driver, edit y: Driver) { swap(edit x.queue, edit y.queue) }'
refuses unknown-name '' 'type Kept { queue: shortq.Queue }'
refuses not-listed '' 'import shortq/queue { Queue }'

# Nothing comes between a batch's packets and their notification.
refuses edit-overlap 'first = Driver(now, buffers)'
refuses waits '_ = tasks.sleep(1s)' 'import tasks'

# A NoWait can't be forged, or taken to where waiting is allowed.
refuses private-field '_ = NoWait {}'
refuses unmet-trait 'var kept: NoWait? = none; without_waiting(lent => kept = lent)'

# The same goes for a driver with lines.
driver='LineDriver(now, buffers, [Line { capacity: 9216 }])'
report=$(check '_ = a(0, 1, packet); _ = b(0, 2, packet)') || { echo "$report"; exit 1; }

refuses function-stored 'swap(edit a, edit b)'
refuses function-stored '_ = Kept { post: (line, tag, fragments) => a(line, tag, fragments) }' \
  'data Kept { post: later fn(Int, u64, [Fragment]) -> Posting fails BadLine | BadPacket }'

refuses private-field '' 'fn mix(edit x: LineDriver, edit y: Driver) { swap(edit x.driver, edit y) }'
refuses private-field '' \
  'fn mix(edit x: LineDriver, edit y: LineDriver) { swap(edit x.lines, edit y.lines) }'

refuses not-listed '' 'import shortq/lines { Lines }'
refuses edit-overlap 'var notices = List<shortq.Notice>(); first.poll(now, edit notices)'
refuses edit-overlap 'var notices = List<shortq.Notice>(); first.withdraw(1, 2, edit notices)'
refuses waits '_ = tasks.sleep(1s)' 'import tasks'

exit $status
