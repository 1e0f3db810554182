// What an outbox takes in, what it refuses, and what can be withdrawn.

import ../../headerfit { Option, Refusal, Waiting }
import ../helpers {
  bare_tcp, blocks, from_entry, offset_of, outbox_with, outbox_with_repeats, packet, summary, whole,
}

test "an option is refused if it's already waiting, is required or makes a cycle" {
  var outbox = outbox_with([Option { id: 1, size: 4, value: 3, depends_on: [2] }], patience: 9)
  expect outbox.put(Option { id: 1, size: 4 }, 9) fails :already_waiting(1)
  expect outbox.put(Option { id: 3, size: 4, is_required: true }, 9) fails :required(3)
  expect outbox.put(Option { id: 2, size: 4, depends_on: [1] }, 9) fails :dependency_cycle(2)
  expect outbox.waiting() == whole([1])

  outbox.put(Option { id: 2, size: 4, value: 1 }, 9)
  expect outbox.waiting() == whole([1, 2])
  plan = outbox.next_packet(packet())
  expect summary(plan) == "1, 2, 8: 20 bytes, worth 4" and offset_of(plan, 2) < offset_of(plan, 1)
}

test "a cycle of any length is refused, until one of its options is withdrawn" {
  chain = [1, 2, 3].map(id => Option { id, size: 4, depends_on: [99, id + 1] })
  var outbox = outbox_with(chain, patience: 0)
  expect outbox.put(Option { id: 7, size: 4, depends_on: [7] }, 0) fails :dependency_cycle(7)

  last = Option { id: 4, size: 4, depends_on: [1] }
  expect outbox.put(last, 0) fails :dependency_cycle(4)
  expect outbox.withdraw(2) == Waiting { id: 2 }
  outbox.put(last, 0)
  expect outbox.waiting() == whole([1, 3, 4])
  expect outbox.withdraw(2) is none
}

test "an outbox is full at 64 with its repeats, but one of those can still be replaced" {
  var outbox = outbox_with_repeats()
  for id in 100..161 { outbox.put(Option { id, size: 4 }, 9) }
  before = outbox.waiting()
  expect outbox.put(Option { id: 161, size: 4 }, 9) fails :full(161)
  expect outbox.waiting() == before and outbox.repeats() == [1, 2]

  outbox.put(Option { id: 1, size: 4 }, 9)
  expect outbox.put(Option { id: 161, size: 4 }, 9) fails :full(161)

  _ = outbox.withdraw(100)
  outbox.put(Option { id: 161, size: 4 }, 9)
  expect outbox.waiting().size == 63 and outbox.repeats() == [2]
}

test "a full outbox refuses an option, but takes entries" {
  var outbox = outbox_with([blocks(5, [40])], patience: 9)
  for id in 101..=163 { outbox.put(Option { id, size: 1, value: 1 }, 9) }
  last = Option { id: 164, size: 1, value: 1 }
  expect outbox.put(last, 9) fails :full(164)
  expect outbox.put_entries(5, [20]) == 1

  plan = outbox.next_packet(bare_tcp)
  expect plan.fields.first_where(field => field.id == 5)?.entry_count == 2
  expect (plan.fields.size, plan.size, plan.total_value) == (23, 40, 82)
  expect outbox.waiting().size == 41
  outbox.put(last, 9)
}

test "entries are refused for an option with no entry size, an unknown one or a repeat" {
  values = each<List<u32>>([1], [])
  var outbox = outbox_with(
    [
      Option { id: 1, size: 4, value: 5 },
      Option { id: 2, size: 16, value: 9, depends_on: [1] },
      Option { id: 3, size: 16, value: 7, depends_on: [1] },
    ],
    patience: 9,
  )

  expect outbox.put_entries(2, values) fails :no_entry_size(2)
  expect outbox.put_entries(99, values) fails :not_waiting(99)
  expect summary(outbox.next_packet(packet())) == "1, 2, 8: 32 bytes, worth 14"
  expect outbox.put_entries(1, values) fails :not_waiting(1)
  expect summary(outbox.next_packet(packet())) == "1 again, 3, 8: 32 bytes, worth 7"
}

test "a refusal says why" {
  refusals = [
    Refusal.required(1),
    :already_waiting(2),
    :dependency_cycle(3),
    :full(4),
    :not_waiting(5),
    :no_entry_size(6),
  ]
  expect refusals.map(each => "{each}") == [
    "option 1 is required, so it can't wait in an outbox",
    "an option with the id 2 is already waiting",
    "option 3 would depend on itself",
    "option 4 can't be put in, since the outbox already holds 64",
    "option 5 isn't waiting, so it can't be given entries",
    "option 6 has no entry size, so it can't be given entries",
  ]
}

test "withdrawing takes the later entries too, and an option that's put in anew starts from 0" {
  var outbox = outbox_with([blocks(5, [9, 9, 9, 9])], patience: 9)
  expect summary(outbox.next_packet(packet())) == "5 (0 to 2), 8: 40 bytes, worth 27"
  expect outbox.put_entries(5, [9, 9]) == 4
  expect outbox.withdraw(5) == from_entry(5, 3)
  expect outbox.put_entries(5, [9]) fails :not_waiting(5)

  outbox.put(blocks(5, [7]), 9)
  expect outbox.put_entries(5, [3]) == 1
  expect summary(outbox.next_packet(packet())) == "5 (0 to 1), 8: 32 bytes, worth 10"
}
