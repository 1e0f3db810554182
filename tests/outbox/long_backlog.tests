// A great many entries can wait, and don't slow a packet.

import ../../headerfit { Entries, Format, Option, Outbox, Problem, Request }
import ../helpers { bare_tcp, blocks, from_entry, outbox_with, packet }

// How the entries come to be waiting.
type Situation = put_in | added | fed | left_out | under_minimum | over_room | own | beside_too_many

test "70,000 entries go through the largest room, with the least or the most patience" {
  entries = Entries { size: 1, values: List.filled(70_000, u32.max_value()) }
  var outbox = outbox_with([Option { id: 1, size: 1, entries }], patience: each(0, Size.largest()))
  request = Request { format: Format { room: 65_535 }, options: [] }
  expect outbox.next_packet(request).waiting == [from_entry(1, 65_534)]
  expect outbox.next_packet(request).fields.map(field => (field.first_entry, field.entry_count))
    == [(65_534, 4466)]
  expect outbox.waiting() == []
}

test "70,000 entries can be put in one at a time, and go through the largest room" {
  option = Option { id: 1, size: 1, entries: Entries { size: 1, values: [] } }
  var outbox = outbox_with([option], patience: 0)
  for number in 0..70_000 { expect outbox.put_entries(1, [u32.max_value()]) == number }
  request = Request { format: Format { room: 65_535 }, options: [] }
  expect outbox.next_packet(request).waiting == [from_entry(1, 65_534)]
  expect outbox.next_packet(request).fields[0].entry_count == 4466 and outbox.waiting() == []
}

// If each packet copied the entries that had gone, this would run out of time.
test "an option can be given entries for as long as the caller likes" {
  var outbox = outbox_with([blocks(5, [1])], patience: 0)
  (request, values) = (bare_tcp, [u32(1); 4])
  for round in 0..200_000 {
    expect outbox.put_entries(5, values) == 4 * round + 1
    expect outbox.next_packet(request).waiting == [from_entry(5, 4 * round + 4)]
  }

  expect outbox.searches == 1
}

// If each packet copied the entries that wait, this would run out of time.
test "a long backlog drains quickly" {
  var outbox = outbox_with([blocks(5, List.filled(300_000, u32(9)))], patience: 9)
  request = packet()
  for round in 0..100_000 {
    plan = outbox.next_packet(request)
    field = plan.fields.first_where(field => field.id == 5) else panic("5 wasn't sent")
    expect (field.first_entry, field.entry_count) == (3 * round, 3)
    expect (plan.size, plan.total_value, plan.is_from_short_list) == (40, 27, false)
  }

  expect outbox.waiting() == []
}

// Each packet has other values, so none is remembered.
test "no call is slow for entries that couldn't fit, wherever they wait" {
  (situation, count) = (each(Situation.all), 2_000_000)
  values = List.filled_by(count, i => u32(i + 1))
  var outbox = Outbox.new(), request = packet([Option { id: 1, size: 1 }])
  match situation {
    :put_in | :fed | :beside_too_many => outbox.put(blocks(5, values), 9)
    :added => {
      outbox.put(blocks(5, []), 0)
      _ = outbox.put_entries(5, values)
    }
    :left_out => outbox.put(Option { ..blocks(5, values), excludes: [8] }, 9)
    :under_minimum => outbox.put(blocks(5, values, minimum: count + 1), 9)
    :over_room => outbox.put(blocks(5, values, minimum: count), 9)
    :own => request.options.push(blocks(5, values))
  }

  if situation == :beside_too_many {
    for id in 100..160 { request.options.push(Option { id, size: 99 }) }
    for id in 200..202 { outbox.put(Option { id, size: 99 }, 9) }
  }

  blocked: List<Problem> = match situation {
    :left_out => [:conflict(5, 8)]
    :under_minimum => [:too_few_entries(5)]
    :over_room => [:no_room]
    else => []
  }

  for round in 1..=2000 {
    request.options[1].value = u32(round)
    if situation == :fed { _ = outbox.put_entries(5, [1, 1, 1]) }
    unsent = outbox.next_packet(request).waiting.first_where(each => each.id == 5)
    expect unsent?.first_entry()
      == if blocked != [] { 0 } else if situation == :own { 3 } else { 3 * round }
    if round % 10 == 0 {
      expect outbox.blocked(request).filter(each => each.id == 5).map(each => each.problem)
        == blocked
    }
  }
}
