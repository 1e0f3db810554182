// Entries go once each and in order, and keep their numbers, whenever they were put in.

import ../../headerfit { Blocked, Entries, Option }
import ../helpers { blocks, from_entry, outbox_with, packet, summary, whole }

test "entries go in order over several packets, and keep their numbers" {
  var outbox = outbox_with([blocks(5, [70, 60, 50, 40, 30, 20, 10])], patience: 9)
  first = outbox.next_packet(packet())
  expect summary(first) == "5 (0 to 2), 8: 40 bytes, worth 180"
  expect first.waiting == [from_entry(5, 3)] and outbox.waiting() == first.waiting

  second = outbox.next_packet(packet())
  expect summary(second) == "5 (3 to 5), 8: 40 bytes, worth 90"
  expect second.waiting == [from_entry(5, 6)] and outbox.waiting() == second.waiting

  third = outbox.next_packet(packet())
  expect summary(third) == "5 (6 to 6), 8: 24 bytes, worth 10" and third.waiting == []
  expect summary(outbox.next_packet(packet())) == "8: 12 bytes, worth 0"
}

test "an option that has sent entries never waits whole again" {
  var outbox = outbox_with([blocks(5, [4, 3, 2, 1])], patience: 9)
  _ = outbox.next_packet(packet())
  expect outbox.next_packet(packet(room: 12)).waiting == [from_entry(5, 3)]
}

test "an option goes with at least one entry, and withdrawing it tells which are unsent" {
  entries = Entries { size: 8, values: [1, 1], minimum: 0 }
  var outbox = outbox_with([Option { id: 1, size: 2, value: 9, entries }], patience: 9)
  expect summary(outbox.next_packet(packet(room: 12))) == "8: 12 bytes, worth 0"
  expect summary(outbox.next_packet(packet(room: 20))) == "1 (0 to 0), 8: 20 bytes, worth 10"
  expect outbox.withdraw(1) == from_entry(1, 1)
  expect outbox.withdraw(1) is none
  expect summary(outbox.next_packet(packet())) == "8: 12 bytes, worth 0"
}

test "more entries take the next numbers, until their option has gone" {
  var outbox = outbox_with([blocks(5, [70, 60, 50, 40])], patience: 9)
  expect summary(outbox.next_packet(packet())) == "5 (0 to 2), 8: 40 bytes, worth 180"
  expect outbox.put_entries(5, [30, 20, 10]) == 4

  second = outbox.next_packet(packet())
  expect summary(second) == "5 (3 to 5), 8: 40 bytes, worth 90"
  expect second.waiting == [from_entry(5, 6)] and outbox.waiting() == second.waiting
  expect summary(outbox.next_packet(packet())) == "5 (6 to 6), 8: 24 bytes, worth 10"
  expect outbox.put_entries(5, [1]) fails :not_waiting(5)
}

test "an option with an empty list of entries can be given some, and is listed where it was" {
  var outbox = outbox_with([blocks(5, []), Option { id: 28, size: 4, value: 5 }], patience: 9)
  expect outbox.put_entries(5, []) == 0
  expect outbox.blocked(packet()) == [Blocked { id: 5, problem: :too_few_entries(5) }]
  expect outbox.put_entries(5, [40, 20]) == 0
  expect outbox.waiting() == whole([5, 28]) and outbox.blocked(packet()) == []
  expect summary(outbox.next_packet(packet())) == "5 (0 to 1), 8, 28: 36 bytes, worth 65"
}

test "once an empty list has been given entries, its option goes with one and isn't kept" {
  var outbox = outbox_with(
    [Option { ..blocks(1, [], minimum: 0), value: 1 }, Option { id: 2, size: 40, depends_on: [1] }],
    patience: 9,
  )

  expect outbox.put_entries(1, [1]) == 0
  expect summary(outbox.next_packet(packet(room: 16))) == "8: 12 bytes, worth 0"
  expect summary(outbox.next_packet(packet())) == "1 (0 to 0), 8: 24 bytes, worth 2"
  expect outbox.repeats() == []
}
