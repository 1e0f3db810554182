// A format's limit on the size of one option.

import ../headerfit { Blocked, Format, Option, Request, fit, ipv6, tcp }
import ./helpers { bare_ipv6, bare_tcp, blocks, from_entry, outbox_with, packet, summary, whole }

test "any format can limit an option's size" {
  var request = packet([blocks(5, [40, 20, 10]), Option { id: 28, size: 4, value: 5 }])
  request.format.max_option_size = 18
  plan = fit(request)
  expect summary(plan) == "5 (0 to 1), 8, 28: 36 bytes, worth 65"
  expect plan.waiting == [from_entry(5, 2)]
}

test "an option that's always over the limit is treated like one that's larger than the room" {
  options: List<Option> = [
    Option { id: 1, size: 257, value: 1 },
    Option { id: 2, size: 258, value: 9 },
    blocks(5, List.filled(40, u32(1)), minimum: 32),
  ]

  plan = fit(Request { format: ipv6, options })
  expect summary(plan) == "1: 262 bytes, worth 1" and plan.waiting == whole([2, 5])
  for id in [2, 5] {
    stricter = options.map(option => Option { ..option, is_required: option.id == id })
    expect fit(Request { format: ipv6, options: stricter }) fails :no_room
  }

  expect outbox_with(options, patience: 9).blocked(bare_ipv6)
    == [Blocked { id: 2, problem: :no_room }, Blocked { id: 5, problem: :no_room }]
}

test "entries that would overflow an IPv6 option's length byte wait for the next packet" {
  values = List.filled(20, u32(1))
  var outbox = outbox_with([blocks(5, values)], patience: 9)
  _ = outbox.put_entries(5, values)

  first = outbox.next_packet(bare_ipv6)
  expect summary(first) == "5 (0 to 30): 254 bytes, worth 31" and first.fields[0].size == 250
  expect first.waiting == [from_entry(5, 31)]
  expect summary(outbox.next_packet(bare_ipv6)) == "5 (31 to 39): 78 bytes, worth 9"
}

test "an option is blocked if its minimum of entries is over the limit" {
  var outbox = outbox_with([blocks(5, [1, 1, 1, 1, 1, 1], minimum: 4)], patience: 9)
  limited = Request { format: Format { ..tcp, max_option_size: 18 }, options: [] }
  expect outbox.blocked(limited) == [Blocked { id: 5, problem: :no_room }]
  expect summary(outbox.next_packet(limited)) == ": 0 bytes, worth 0"
  expect summary(outbox.next_packet(bare_tcp)) == "5 (0 to 3): 36 bytes, worth 4"
  expect outbox.blocked(limited) == [Blocked { id: 5, problem: :too_few_entries(5) }]
}
