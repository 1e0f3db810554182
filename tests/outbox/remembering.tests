// Which packets an outbox remembers.

import ../../headerfit { Option, Outbox }
import ../helpers { blocks, outbox_with, packet, summary }

test "a packet needs no search if the same options were offered and due before" {
  var outbox = Outbox.new()
  for _ in 0..3 {
    outbox.put(Option { id: 1, size: 4 }, 2)
    expect List.filled_by(4, _ => outbox.next_packet(packet()).size) == [12, 12, 16, 12]
    expect outbox.next_packet(packet(room: 8)) fails :no_room
    expect outbox.blocked(packet()) == [] and outbox.searches == 4
  }
}

test "a remembered plan numbers its entries for the packet that it's for" {
  var outbox = outbox_with([blocks(5, [1, 1, 1, 1])], patience: 9)
  _ = outbox.next_packet(packet())
  expect summary(outbox.next_packet(packet())) == "5 (3 to 3), 8: 24 bytes, worth 1"
  outbox.put(blocks(5, [1]), 9)
  expect summary(outbox.next_packet(packet())) == "5 (0 to 0), 8: 24 bytes, worth 1"
  expect outbox.searches == 2
}

test "an outbox remembers 64 packets, or as many as it's told to" {
  (capacity, is_default) = each((64, true), (2, false))
  var outbox = if is_default { Outbox.new() } else { Outbox.new(capacity) }
  for _ in 0..2 {
    for extra in 0..capacity { _ = outbox.next_packet(packet(room: 12 + extra)) }
  }

  expect outbox.searches == capacity

  for extra in [capacity, 0] { _ = outbox.next_packet(packet(room: 12 + extra)) }
  expect outbox.searches == capacity + 2
}

test "entries after the first that couldn't fit don't count in remembering" {
  var outbox = Outbox.new()
  rounds: List<(List<u32>, Int)> = [
    ([1, 1, 1, 1, 1, 7], 1),
    ([1, 1, 1, 1, 1, 9, 9], 1),
    ([1, 1, 1, 1, 2], 2),
  ]
  for (values, searches) in rounds {
    outbox.put(blocks(5, values), 9)
    expect summary(outbox.next_packet(packet())) == "5 (0 to 2), 8: 40 bytes, worth 3"
    expect outbox.withdraw(5) is not none and outbox.searches == searches
  }
}
