// The options, requests, outboxes and helpers that several files of tests use.

import ../headerfit {
  Alignment, Entries, Format, Option, Outbox, Plan, Request, Waiting, ipv6, tcp,
}

const at_4n_plus_2 = Alignment { multiple: 4, remainder: 2 }

pub const timestamps = Option { id: 8, size: 10, alignment: at_4n_plus_2, is_required: true }

// An option that's shaped like TCP's SACK, with a block for each value.
pub fn blocks(id: Int, values: [u32], minimum: Size = 1) -> Option {
  Option { id, size: 2, alignment: at_4n_plus_2, entries: Entries { size: 8, values, minimum } }
}

// Each takes an odd number of bytes and starts at an even offset, so it wastes a byte. Then all
// pairs of bytes are worth 10, apart from the first pair of each option, which is worth 10 plus its
// id.
pub fn wasteful(count: Size, minimum: Size = 0) -> List<Option> {
  entries = Entries { size: 2, values: [10, 10], minimum }
  alignment = Alignment { multiple: 2 }
  List.filled_by(count, id => Option { id, size: 1, value: u32(10 + id), entries, alignment })
}

pub const bare_tcp = Request { format: tcp, options: [] }
pub const bare_ipv6 = Request { format: ipv6, options: [] }

// A TCP packet that has timestamps, and these options of its own.
pub fn packet(others: [Option] = [], room: Int = 40) -> Request {
  var options: List<Option> = [timestamps]
  options.extend(others)
  Request { format: Format { ..tcp, room }, options }
}

pub fn outbox_with(options: [Option], patience: Size) -> Outbox {
  var outbox = Outbox.new()
  for option in options { outbox.put(option, patience) }
  outbox
}

// Option 3 waits, and depends on 2, which depends on 1. Both of those have been sent.
pub fn outbox_with_repeats() -> Outbox {
  var outbox = outbox_with(
    [
      Option { id: 1, size: 4, value: 1 },
      Option { id: 2, size: 4, value: 1, depends_on: [1] },
      Option { id: 3, size: 16, value: 1, depends_on: [2] },
    ],
    patience: 9,
  )

  _ = outbox.next_packet(packet(room: 20))
  outbox
}

// Lists the fields by id, since the order within a header is free.
pub fn summary(plan: Plan) -> Text {
  fields = plan.fields.sorted_by(field => field.id).map(field => {
    var text = "{field.id}"
    last = field.first_entry + field.entry_count - 1
    if field.entry_count > 0 { text.add(" ({field.first_entry} to {last})") }
    if field.is_repeat { text.add(" again") }
    text
  })

  source = if plan.is_from_short_list { ", from a short list" } else { "" }
  "{fields.join(", ")}: {plan.size} bytes, worth {plan.total_value}{source}"
}

pub fn ids_in(plan: Plan) -> List<Int> { plan.fields.map(field => field.id).sorted() }

pub fn offset_of(plan: Plan, id: Int) -> Int {
  plan.fields.first_where(field => field.id == id)?.offset else panic("{id} wasn't sent")
}

pub fn whole(ids: [Int]) -> List<Waiting> { ids.map(id => Waiting { id }) }

pub fn from_entry(id: Int, first: Size) -> Waiting { Waiting { id, part: :entries_from(first) } }

// Both ends are included.
pub fn numbers(first: Int, last: Int) -> List<Int> {
  List.filled_by(last - first + 1, i => first + i)
}
