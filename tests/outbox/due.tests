// When an option is due, and the turns that due options take.

import ../../headerfit { Option, Outbox, Waiting }
import ../helpers { blocks, from_entry, outbox_with, packet, summary, timestamps, whole }

// There's room for this only if the options with entries are left out.
const large = Option { id: 9, size: 24 }

// Lists what each packet has from the outbox, and gives these options three entries after each.
fn packets_while_fed(edit outbox: Outbox, ids: [Int], count: Size) -> List<List<Int>> {
  List.filled_by(count, _ => {
    plan = outbox.next_packet(packet())
    for id in ids { _ = outbox.put_entries(id, [9, 9, 9]) }
    plan.fields.map(field => field.id).filter(id => id != timestamps.id).sorted()
  })
}

test "an option of low value goes once its patience has run out" {
  var outbox = outbox_with([Option { id: 28, size: 4, value: 5 }], patience: 2)
  busy = packet([blocks(5, [40, 20, 10])])
  for _ in 0..2 {
    plan = outbox.next_packet(busy)
    expect summary(plan) == "5 (0 to 2), 8: 40 bytes, worth 70" and plan.waiting == whole([28])
  }

  third = outbox.next_packet(busy)
  expect summary(third) == "5 (0 to 1), 8, 28: 36 bytes, worth 65"
  expect third.waiting == [from_entry(5, 2)] and outbox.waiting() == []

  fourth = outbox.next_packet(busy)
  expect summary(fourth) == "5 (0 to 2), 8: 40 bytes, worth 70" and fourth.waiting == []
}

test "patience starts again when an option sends entries" {
  var outbox = outbox_with([blocks(1, [0, 0])], patience: 2)
  counts = List.filled_by(7, _ => outbox.next_packet(packet(room: 24)).fields.size)
  expect counts == [1, 1, 2, 1, 1, 2, 1]
}

test "more entries don't start an option's patience again, or use it up" {
  var outbox = outbox_with([blocks(30, [1])], patience: 2)
  busy = packet([blocks(5, [40, 20, 10])])
  for number in 1..=2 {
    expect summary(outbox.next_packet(busy)) == "5 (0 to 2), 8: 40 bytes, worth 70"
    expect outbox.put_entries(30, [1]) == number
  }

  third = outbox.next_packet(busy)
  expect summary(third) == "5 (0 to 0), 8, 30 (0 to 0): 36 bytes, worth 41"
  expect third.waiting == [from_entry(5, 1), from_entry(30, 1)]
}

test "due options are taken in order, and later ones are tried after one that can't go" {
  var outbox = outbox_with(
    [
      Option { id: 1, size: 20, value: 1 },
      Option { id: 2, size: 20, value: 50 },
      Option { id: 3, size: 8 },
    ],
    patience: 0,
  )

  expect outbox.blocked(packet()) == []
  expect summary(outbox.next_packet(packet())) == "1, 3, 8: 40 bytes, worth 1"
  expect outbox.waiting() == whole([2]) and outbox.blocked(packet()) == []
  expect summary(outbox.next_packet(packet())) == "2, 8: 32 bytes, worth 50"
}

test "entries that come after a due option was left out wait their turn behind it" {
  var outbox = outbox_with([blocks(5, [9, 9, 9, 9]), large], patience: 0)
  expect packets_while_fed(edit outbox, [5], 2) == [[5], [5]]
  expect outbox.waiting() == [from_entry(5, 6), Waiting { id: 9 }]
  expect packets_while_fed(edit outbox, [5], 2) == [[9], [5]]
}

test "two options that are due by turns can't keep a third out" {
  var outbox = Outbox.new()
  for id in 1..=2 {
    outbox.put(Option { ..blocks(id, [9, 9, 9, 9]), excludes: [1, 2] }, 1)
  }

  outbox.put(large, 1)
  expect packets_while_fed(edit outbox, [1, 2], 8).has([9])
}

test "entries that come before a due option is left out keep their option's turn" {
  var outbox = outbox_with([blocks(5, [9, 9, 9, 9])], patience: 0)
  outbox.put(large, 1)
  expect packets_while_fed(edit outbox, [5], 1) == [[5]]
  expect packets_while_fed(edit outbox, [], 3) == [[5], [5], [9]]
}

test "an option that has sent nothing keeps its turn, though its first entries come late" {
  var outbox = outbox_with([blocks(5, []), large], patience: 0)
  _ = outbox.next_packet(packet(room: 12))
  _ = outbox.put_entries(5, [9, 9, 9, 9])
  expect packets_while_fed(edit outbox, [], 3) == [[5], [9], [5]]
}

test "an option that waits its turn is still due" {
  var outbox = outbox_with([blocks(5, [0, 0]), Option { id: 9, size: 40 }], patience: 0)
  for number in 0..4 {
    plan = outbox.next_packet(packet(room: 24))
    expect summary(plan) == "5 ({number} to {number}), 8: 24 bytes, worth 0"
    _ = outbox.put_entries(5, [0])
  }
}

test "an option that gives way is tried just after the last one that it waits for" {
  var outbox = outbox_with([blocks(5, [9, 9, 9, 9])], patience: 0)
  outbox.put(Option { ..large, id: 6 }, 2)
  outbox.put(large, 0)
  outbox.put(Option { ..large, id: 10 }, 2)
  _ = outbox.next_packet(packet(room: 24))
  _ = outbox.put_entries(5, [9])
  expect packets_while_fed(edit outbox, [], 5) == [[5], [6], [9], [5], [10]]
}

test "a blocked option can cost another its turn" {
  var outbox = outbox_with([blocks(5, [9, 9, 9, 9, 9, 9])], patience: 0)
  outbox.put(Option { id: 28, size: 24, value: 1 }, 2)
  outbox.put(Option { id: 99, size: 32 }, 0)
  expect summary(outbox.next_packet(packet())) == "5 (0 to 2), 8: 40 bytes, worth 27"

  _ = outbox.put_entries(5, [9, 9, 9])
  expect summary(outbox.next_packet(packet())) == "5 (3 to 5), 8: 40 bytes, worth 27"
  expect summary(outbox.next_packet(packet())) == "8, 28: 36 bytes, worth 1"
  expect summary(outbox.next_packet(packet())) == "5 (6 to 8), 8: 40 bytes, worth 27"
  expect outbox.waiting() == whole([99])
}
