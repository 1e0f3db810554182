// A packet's own options, and packets that fail.

import ../../headerfit { Entries, Option, Outbox, Request, Waiting, fit, tcp }
import ../helpers {
  blocks, from_entry, outbox_with, outbox_with_repeats, packet, summary, wasteful, whole,
}

test "a packet's own options are planned as `fit` plans them, and never enter the outbox" {
  entries = Entries { size: 8, values: [1], minimum: 0 }
  request = packet([Option { id: 1, size: 2, value: 9, entries }, blocks(5, [1])], room: 12)
  var outbox = Outbox.new()
  plan = outbox.next_packet(request)
  expect plan == fit(request) and plan.waiting == [from_entry(1, 0), Waiting { id: 5 }]
  expect outbox.waiting() == []
}

test "a packet's own option can't have a repeat's id" {
  var outbox = outbox_with_repeats()
  expect outbox.next_packet(packet([Option { id: 1, size: 4 }])) fails :duplicate_id(1)
}

test "a call that fails counts as no packet" {
  var outbox = outbox_with([Option { id: 1, size: 4 }], patience: 1)
  expect outbox.next_packet(packet(room: 8)) fails :no_room
  expect outbox.next_packet(packet([Option { id: 1, size: 4 }])) fails :duplicate_id(1)
  expect summary(outbox.next_packet(packet())) == "8: 12 bytes, worth 0"
  expect summary(outbox.next_packet(packet())) == "1, 8: 16 bytes, worth 0"
}

test "a packet fails, and changes nothing, if a search gives up even on its short list" {
  var outbox = outbox_with([Option { id: 1, size: 4, value: 1 }], patience: each(0, 9))
  expect outbox.next_packet(Request { ..packet(), max_states: 0 }) fails :too_many_states(0)
  expect outbox.waiting() == whole([1])
}

// Each of the packet's own options wastes a byte, so the best are hard to find while there's room.
test "only the search for the whole packet has to find the best header" {
  request = Request { format: tcp, options: wasteful(62, minimum: 1), max_states: 10_000 }
  var outbox = outbox_with([Option { id: 100, size: 2 }], patience: 0)
  expect outbox.next_packet(request) fails :too_many_states(10_000)

  outbox.put(Option { id: 101, size: 38 }, 0)
  expect summary(outbox.next_packet(request)) == "100, 101: 40 bytes, worth 0"
}
