// A packet is planned from a short list if its options are too many, or too hard to search.

import ../../headerfit { Alignment, Blocked, Option, Outbox, Waiting }
import ../helpers {
  bare_ipv6, bare_tcp, blocks, ids_in, numbers, outbox_with, outbox_with_repeats, packet, summary,
  whole,
}

// Fills an outbox with options that never fit.
fn filled_up(take outbox: Outbox) -> Outbox {
  for id in outbox.waiting().size + outbox.repeats().size..64 {
    outbox.put(Option { id: 1000 + id, size: 9000 }, 9)
  }

  outbox
}

test "a packet is from a short list while its options and the outbox's are more than 64" {
  options = List.filled_by(64, i => Option { id: 100 + i, size: 40 })
  var outbox = outbox_with(options, patience: each(0, 9))
  first = outbox.next_packet(packet())
  expect summary(first) == "8: 12 bytes, worth 0, from a short list" and first.waiting.size == 64

  _ = outbox.withdraw(100)
  second = outbox.next_packet(packet())
  expect summary(second) == "8: 12 bytes, worth 0" and second.waiting.size == 63
}

test "an outbox goes on when the best header is too hard to find" {
  set_time_limit(120s)
  var outbox = outbox_with([Option { id: 1, size: 3, value: 5 }], patience: 9)
  for id in 101..=122 {
    outbox.put(Option { id, size: 2, value: 5, depends_on: [1] }, 9)
  }

  expect outbox.blocked(bare_tcp) == []

  first = outbox.next_packet(bare_tcp)
  expect ids_in(first) == [1] + numbers(101, 107) and (first.size, first.total_value) == (20, 40)
  expect first.is_from_short_list

  second = outbox.next_packet(bare_tcp)
  expect ids_in(second) == [1] + numbers(108, 122) and second.fields[0].is_repeat
  expect (second.size, second.total_value) == (36, 75) and outbox.waiting() == []
  expect not second.is_from_short_list
}

test "being due doesn't jam an outbox" {
  set_time_limit(120s)
  var outbox = outbox_with([Option { id: 1, size: 2 }], patience: 1)
  for id in 101..=121 {
    outbox.put(Option { id, size: 1, alignment: Alignment { multiple: 2 }, depends_on: [1] }, 1)
  }

  expect summary(outbox.next_packet(bare_tcp)) == ": 0 bytes, worth 0"

  second = outbox.next_packet(bare_tcp)
  expect ids_in(second) == [1] + numbers(101, 107) and second.size == 16
  expect second.is_from_short_list

  third = outbox.next_packet(bare_tcp)
  expect ids_in(third) == [1] + numbers(108, 121) and third.fields[0].is_repeat
  expect third.size == 32 and not third.is_from_short_list
}

test "added entries don't jam an outbox" {
  set_time_limit(120s)
  var outbox = outbox_with(numbers(101, 116).map(id => blocks(id, [1])), patience: 9)
  for id in 101..=116 { _ = outbox.put_entries(id, List.filled(30, u32(1))) }
  expect outbox.blocked(bare_ipv6) == []

  for first in [101, 109] {
    plan = outbox.next_packet(bare_ipv6)
    expect ids_in(plan) == numbers(first, first + 7)
    expect plan.fields.all(field => field.entry_count == 31)
    expect (plan.size, plan.total_value) == (2014, 248)
      and plan.is_from_short_list == (first == 101)
  }
}

test "a full outbox empties, though each packet has an option of its own" {
  var outbox = outbox_with([Option { id: 99, size: 32, value: 1 }], patience: 0)
  for id in 101..=162 { outbox.put(Option { id, size: 1, value: 1 }, 9) }
  outbox.put(Option { id: 163, size: 1, value: 1 }, 0)
  expect outbox.blocked(packet()) == [Blocked { id: 99, problem: :no_room }]
  expect outbox.next_packet(packet([Option { id: 150, size: 1 }])) fails :duplicate_id(150)

  first = outbox.next_packet(packet())
  expect ids_in(first) == [8] + numbers(101, 107) + [163]
  expect (first.size, first.total_value) == (20, 8) and first.is_from_short_list
  expect first.waiting == whole([99] + numbers(108, 162)) and outbox.waiting() == first.waiting

  second = outbox.next_packet(packet())
  expect second.fields.size == 31 and ids_in(second).all(id => id == 8 or 108 <= id <= 162)
  expect (second.size, second.total_value) == (40, 30) and not second.is_from_short_list
}

test "a short list has the repeats and later options that it or the packet depends on" {
  var outbox = outbox_with_repeats()
  for id in 11..=19 {
    outbox.put(Option { id, size: 1, value: 1, depends_on: if id == 11 { [19] } else { [] } }, 9)
  }

  outbox.put(Option { id: 20, size: 1 }, 9)
  outbox = filled_up(outbox)
  plan =
    outbox.next_packet(packet([Option { id: 7, size: 1, value: 1, depends_on: [20] }], room: 60))
  expect ids_in(plan) == [1, 2, 3, 7, 8] + numbers(11, 17) + [19, 20] and plan.is_from_short_list
  expect plan.waiting[0] == Waiting { id: 18 } and plan.waiting == outbox.waiting()
}

test "an option that isn't on a short list counts as left out, and goes first once it's due" {
  var outbox = outbox_with(numbers(11, 18).map(id => Option { id, size: 4 }), patience: 9)
  outbox.put(Option { id: 19, size: 4, value: 5 }, 2)
  outbox = filled_up(outbox)
  for _ in 0..2 {
    expect summary(outbox.next_packet(packet())) == "8: 12 bytes, worth 0, from a short list"
  }

  expect summary(outbox.next_packet(packet())) == "8, 19: 16 bytes, worth 5, from a short list"
  expect outbox.searches == 2
}

test "a due option is taken even if it's on a short list only as a dependency" {
  var outbox =
    outbox_with(numbers(101, 108).map(id => Option { id, size: 20, value: 1 }), patience: 0)
  outbox.put(Option { id: 109, size: 8 }, 0)
  outbox.put(Option { id: 110, size: 4, value: 9 }, 0)
  for id in 111..=164 { outbox.put(Option { id, size: 50 }, 0) }

  var other = copy outbox
  expect summary(other.next_packet(packet())) == "8, 101: 32 bytes, worth 1, from a short list"

  plan = outbox.next_packet(packet([Option { id: 7, size: 30, depends_on: [109] }]))
  expect summary(plan) == "8, 101, 109: 40 bytes, worth 1, from a short list"
}

test "a packet fails if its own options and the short list are more than 64, or make a cycle" {
  var outbox = outbox_with(numbers(11, 30).map(id => Option { id, size: 4 }), patience: 9)
  outbox.put(Option { id: 31, size: 4, depends_on: [32] }, 9)
  (before, own) = (outbox.waiting(), numbers(201, 264).map(id => Option { id, size: 40 }))
  expect outbox.next_packet(packet(own)) fails :too_many_options(65)
  expect outbox.next_packet(packet(own[..56])) fails :too_many_options(65)
  expect outbox.next_packet(packet(own[..50], room: 8)) fails :no_room
  expect outbox.next_packet(
    packet(own[..50] + [Option { id: 32, size: 4, depends_on: [31] }])
  ) fails :dependency_cycle(_)
  expect outbox.waiting() == before and outbox.next_packet(packet(own[..55])).is_from_short_list
}
