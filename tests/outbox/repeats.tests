// An option that has been sent is kept while a waiting one depends on it.

import ../../headerfit { Blocked, Option, Request, Waiting, tcp }
import ../helpers {
  bare_tcp, blocks, ids_in, offset_of, outbox_with, outbox_with_repeats, packet, summary, whole,
}

test "a dependency that went ahead is repeated, until nothing needs it" {
  var outbox = outbox_with(
    [
      Option { id: 1, size: 4, value: 5 },
      Option { id: 2, size: 16, value: 9, depends_on: [1] },
      Option { id: 3, size: 16, value: 7, depends_on: [1] },
    ],
    patience: 9,
  )

  first = outbox.next_packet(packet())
  expect summary(first) == "1, 2, 8: 32 bytes, worth 14" and first.waiting == whole([3])
  expect outbox.waiting() == whole([3]) and outbox.repeats() == [1]

  second = outbox.next_packet(packet())
  expect summary(second) == "1 again, 3, 8: 32 bytes, worth 7"
  expect offset_of(second, 1) < offset_of(second, 3)
  expect summary(outbox.next_packet(packet())) == "8: 12 bytes, worth 0"
  expect outbox.repeats() == []
}

test "a repeat is kept through others, is never waiting, and goes when its dependent is withdrawn" {
  var outbox = outbox_with_repeats()
  plan = outbox.next_packet(packet(room: 20))
  expect summary(plan) == "8: 12 bytes, worth 0" and plan.waiting == whole([3])
  expect outbox.withdraw(1) is none and outbox.repeats() == [1, 2]
  expect outbox.withdraw(3) == Waiting { id: 3 } and outbox.repeats() == []
}

test "putting in a repeat's id replaces it, unless that's refused" {
  var outbox = outbox_with_repeats()
  expect outbox.put(Option { id: 1, size: 4, depends_on: [3] }, 9) fails :dependency_cycle(1)
  expect outbox.repeats() == [1, 2]

  // Only the old option 2 depended on 1.
  outbox.put(Option { id: 2, size: 8, value: 6 }, 9)
  expect outbox.repeats() == [] and outbox.waiting() == whole([3, 2])
  expect summary(outbox.next_packet(packet())) == "2, 3, 8: 36 bytes, worth 7"
}

test "an option with entries isn't kept, but one with an empty list of them is" {
  var outbox = outbox_with(
    [
      blocks(1, [1]),
      Option { ..blocks(2, [], minimum: 0), value: 1 },
      Option { id: 3, size: 40, depends_on: [1, 2] },
    ],
    patience: 9,
  )

  expect summary(outbox.next_packet(packet())) == "1 (0 to 0), 2, 8: 28 bytes, worth 2"
  expect outbox.repeats() == [2]
}

test "a repeat takes the place of filler" {
  var outbox = outbox_with(
    [Option { id: 1, size: 2, value: 5 }, Option { id: 2, size: 32, value: 9, depends_on: [1] }],
    patience: 9,
  )

  expect summary(outbox.next_packet(packet())) == "1, 8: 12 bytes, worth 5"
  expect summary(outbox.next_packet(packet())) == "1 again, 8: 12 bytes, worth 0"
  expect summary(outbox.next_packet(bare_tcp)) == "1 again, 2: 36 bytes, worth 9"
  expect outbox.waiting() == [] and outbox.repeats() == []
}

test "a repeat keeps its exclusions" {
  var outbox = outbox_with(
    [
      Option { id: 1, size: 4, value: 5, excludes: [7] },
      Option { id: 2, size: 28, value: 9, depends_on: [1] },
    ],
    patience: 9,
  )

  expect summary(outbox.next_packet(packet())) == "1, 8: 16 bytes, worth 5"

  request = Request { format: tcp, options: [Option { id: 7, size: 4, is_required: true }] }
  expect outbox.blocked(request) == [Blocked { id: 2, problem: :conflict(1, 7) }]
  expect summary(outbox.next_packet(bare_tcp)) == "1 again, 2: 32 bytes, worth 9"
}

test "a chain through a packet's own option keeps no repeat" {
  var outbox = outbox_with(
    [Option { id: 1, size: 4, value: 5 }, Option { id: 3, size: 24, value: 9, depends_on: [2] }],
    patience: 9,
  )

  request = packet([Option { id: 2, size: 4, value: 1, depends_on: [1] }])
  expect summary(outbox.next_packet(request)) == "1, 2, 8: 20 bytes, worth 6"
  expect outbox.repeats() == []

  second = outbox.next_packet(request)
  expect summary(second) == "8: 12 bytes, worth 0" and second.waiting == whole([2, 3])
}

test "an option is stranded if its dependency's last entry goes without it" {
  first = Option { id: 1, size: 12, value: 1 }
  dependent = Option { id: 6, size: 8, value: 50, depends_on: [5] }
  var outbox = outbox_with([first, blocks(5, [9]), dependent], patience: 0)
  expect ids_in(outbox.next_packet(packet())) == [1, 5, 8]
  expect outbox.blocked(packet()) == [Blocked { id: 6, problem: :missing_dependency(6, 5) }]

  var other = copy outbox
  expect ids_in(other.next_packet(packet([blocks(5, [1])]))) == [5, 6, 8]
  outbox.put(blocks(5, [1]), 9)
  expect ids_in(outbox.next_packet(packet())) == [5, 6, 8]

  // If it's due before its dependency, it takes that along.
  var ahead = outbox_with([dependent, first, blocks(5, [9])], patience: 0)
  expect ids_in(ahead.next_packet(packet())) == [5, 6, 8]
}
