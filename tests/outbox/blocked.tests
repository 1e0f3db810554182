// Which waiting options are blocked, and when asking fails.

import ../../headerfit { Alignment, Blocked, Format, Option, Outbox, Request, Waiting, fit }
import ../helpers {
  bare_tcp, blocks, from_entry, numbers, outbox_with, outbox_with_repeats, packet, summary,
}

test "each blocked option has its own problem, and stays for a packet that suits it" {
  var outbox = outbox_with(
    [
      Option { id: 1, size: 32, value: 9 },
      Option { id: 2, size: 4, value: 9, excludes: [8] },
      Option { id: 3, size: 4, value: 9, depends_on: [99] },
      blocks(4, [1, 1, 1, 1], minimum: 2),
    ],
    patience: 0,
  )

  expect summary(outbox.next_packet(packet())) == "4 (0 to 2), 8: 40 bytes, worth 3"
  expect outbox.blocked(packet()) == [
    Blocked { id: 1, problem: :no_room },
    Blocked { id: 2, problem: :conflict(2, 8) },
    Blocked { id: 3, problem: :missing_dependency(3, 99) },
    Blocked { id: 4, problem: :too_few_entries(4) },
  ]

  plan = outbox.next_packet(bare_tcp)
  expect summary(plan) == "1, 2: 36 bytes, worth 18"
  expect plan.waiting == [Waiting { id: 3 }, from_entry(4, 3)] and outbox.waiting() == plan.waiting
}

test "a repeat is never blocked, though what depends on it may be" {
  expect outbox_with_repeats().blocked(packet(room: 12)) == [Blocked { id: 3, problem: :no_room }]
}

test "an option that's blocked for too few entries goes once it has enough" {
  var outbox = outbox_with([blocks(4, [1, 1, 1, 1], minimum: 2)], patience: 9)
  expect summary(outbox.next_packet(packet())) == "4 (0 to 2), 8: 40 bytes, worth 3"
  expect outbox.blocked(packet()) == [Blocked { id: 4, problem: :too_few_entries(4) }]
  expect outbox.put_entries(4, [5]) == 4 and outbox.blocked(packet()) == []

  plan = outbox.next_packet(packet())
  expect summary(plan) == "4 (3 to 4), 8: 32 bytes, worth 6"
  expect plan.waiting == [] and outbox.waiting() == []
}

test "asking what's blocked fails for no room, a shared id, a cycle or no states at all" {
  outbox = outbox_with([Option { id: 1, size: 4, depends_on: [2] }], patience: 0)
  expect outbox.blocked(packet(room: 8)) fails :no_room
  expect outbox.blocked(packet([Option { id: 1, size: 4 }])) fails :duplicate_id(1)
  expect outbox.blocked(packet([
    Option { id: 2, size: 4, depends_on: [1] },
  ])) fails :dependency_cycle(_)
  expect outbox.blocked(Request { ..packet(), max_states: 0 }) fails :too_many_states(0)
}

test "asking a full outbox what's blocked still fails for a request's own problems" {
  outbox =
    outbox_with(numbers(101, 164).map(id => Option { id, size: 1, depends_on: [id + 1000] }), 9)
  expect outbox.blocked(packet(room: 8)) fails :no_room
  expect outbox.blocked(packet([Option { id: 164, size: 1 }])) fails :duplicate_id(164)
  expect outbox.blocked(packet([
    Option { id: 1164, size: 1, depends_on: [164] },
  ])) fails :dependency_cycle(_)

  own = numbers(201, 264).map(id => Option { id, size: 1 })
  expect outbox.blocked(packet(own[..63])).size == 64
  expect outbox.blocked(packet(own)) fails :too_many_options(65)
}

// The option that isn't required leads the search for the best header to an order that fits. With
// only the others, it takes more than eight states to find one.
test "asking what's blocked doesn't give up where the search for the best header wouldn't" {
  options = [(1, 2, 4, 1), (2, 1, 4, 3), (3, 1, 1, 0), (4, 2, 2, 0)].map(
    ((id, size, multiple, remainder)) => Option {
      id,
      size,
      value: if id == 4 { 1 } else { 0 },
      alignment: Alignment { multiple, remainder },
      is_required: id != 3,
    }
  )

  request = Request { format: Format { room: 6 }, options, max_states: 8 }
  expect fit(request).size == 6 and Outbox.new().blocked(request) == []
}

// Without option 99, options 1 and 3 are twins, and it takes more than 17 states to find an order.
test "asking what's blocked doesn't give up where a search of all the options wouldn't" {
  outbox = outbox_with([Option { id: 3, size: 2, value: 1 }], patience: 9)
  options: List<Option> = [
    Option { id: 99, size: 1, depends_on: [3] },
    Option { id: 0, size: 2, alignment: Alignment { multiple: 2 }, is_required: true },
    Option { id: 1, size: 2, is_required: true },
    Option { id: 2, size: 2, value: 1, alignment: Alignment { multiple: 4 }, is_required: true },
  ]

  expect outbox.blocked(Request { format: Format { room: 8 }, options, max_states: 17 }) == []
}
