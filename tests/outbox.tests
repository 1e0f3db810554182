import ../headerfit {
  Alignment, Blocked, Entries, Format, Option, Outbox, Plan, Problem, Refusal, Request, Waiting,
  fit, ipv6, tcp,
}
import ./helpers { blocks, numbers, timestamps, wasteful }

// A TCP packet that has timestamps, and these options of its own.
fn packet(others: [Option] = [], room: Int = 40) -> Request {
  var options: List<Option> = [timestamps]
  options.extend(others)
  Request { format: Format { ..tcp, room }, options }
}

// Lists the fields by id, since the order within a header is free.
fn summary(plan: Plan) -> Text {
  fields = plan.fields.sorted_by(field => field.id).map(field => {
    var text = "{field.id}"
    last = field.first_entry + field.entry_count - 1
    if field.entry_count > 0 { text.add(" ({field.first_entry} to {last})") }
    if field.is_repeat { text.add(" again") }
    text
  })

  source = if plan.is_from_short_list { ", from a short list" } else { "" }
  "{fields.join(", ")}: {plan.size} bytes, worth {plan.total_value}{source}"
}

fn offset_of(plan: Plan, id: Int) -> Int {
  plan.fields.first_where(field => field.id == id)?.offset else panic("{id} wasn't sent")
}

fn from_entry(id: Int, first: Size) -> Waiting { Waiting { id, part: :entries_from(first) } }

fn outbox_with(options: [Option], patience: Size) -> Outbox {
  var outbox = Outbox.new()
  for option in options { outbox.put(option, patience) }
  outbox
}

fn whole(ids: [Int]) -> List<Waiting> { ids.map(id => Waiting { id }) }

test "an option is refused if it's already waiting, is required or makes a cycle" {
  var outbox = outbox_with([Option { id: 1, size: 4, value: 3, depends_on: [2] }], patience: 9)
  expect outbox.put(Option { id: 1, size: 4 }, 9) fails :already_waiting(1)
  expect outbox.put(Option { id: 3, size: 4, is_required: true }, 9) fails :required(3)
  expect outbox.put(Option { id: 2, size: 4, depends_on: [1] }, 9) fails :dependency_cycle(2)
  expect outbox.waiting() == whole([1])

  outbox.put(Option { id: 2, size: 4, value: 1 }, 9)
  expect outbox.waiting() == whole([1, 2])
  plan = outbox.next_packet(packet())
  expect summary(plan) == "1, 2, 8: 20 bytes, worth 4" and offset_of(plan, 2) < offset_of(plan, 1)
}

test "a cycle of any length is refused, until one of its options is withdrawn" {
  chain = [1, 2, 3].map(id => Option { id, size: 4, depends_on: [99, id + 1] })
  var outbox = outbox_with(chain, patience: 0)
  expect outbox.put(Option { id: 7, size: 4, depends_on: [7] }, 0) fails :dependency_cycle(7)

  last = Option { id: 4, size: 4, depends_on: [1] }
  expect outbox.put(last, 0) fails :dependency_cycle(4)
  expect outbox.withdraw(2) == Waiting { id: 2 }
  outbox.put(last, 0)
  expect outbox.waiting() == whole([1, 3, 4])
  expect outbox.withdraw(2) is none
}

test "a refusal says why" {
  refusals = [
    Refusal.required(1),
    :already_waiting(2),
    :dependency_cycle(3),
    :full(4),
    :not_waiting(5),
    :no_entry_size(6),
  ]
  expect refusals.map(each => "{each}") == [
    "option 1 is required, so it can't wait in an outbox",
    "an option with the id 2 is already waiting",
    "option 3 would depend on itself",
    "option 4 can't be put in, since the outbox already holds 64",
    "option 5 isn't waiting, so it can't be given entries",
    "option 6 has no entry size, so it can't be given entries",
  ]
}

test "entries go in order over several packets, and keep their numbers" {
  var outbox = outbox_with([blocks(5, [70, 60, 50, 40, 30, 20, 10])], patience: 9)
  first = outbox.next_packet(packet())
  expect summary(first) == "5 (0 to 2), 8: 40 bytes, worth 180"
  expect first.waiting == [from_entry(5, 3)] and outbox.waiting() == first.waiting

  second = outbox.next_packet(packet())
  expect summary(second) == "5 (3 to 5), 8: 40 bytes, worth 90"
  expect second.waiting == [from_entry(5, 6)] and outbox.waiting() == second.waiting

  third = outbox.next_packet(packet())
  expect summary(third) == "5 (6 to 6), 8: 24 bytes, worth 10" and third.waiting == []
  expect summary(outbox.next_packet(packet())) == "8: 12 bytes, worth 0"
}

test "an option that has sent entries never waits whole again" {
  var outbox = outbox_with([blocks(5, [4, 3, 2, 1])], patience: 9)
  _ = outbox.next_packet(packet())
  expect outbox.next_packet(packet(room: 12)).waiting == [from_entry(5, 3)]
}

test "an option goes with at least one entry, and withdrawing it tells which are unsent" {
  entries = Entries { size: 8, values: [1, 1], minimum: 0 }
  var outbox = outbox_with([Option { id: 1, size: 2, value: 9, entries }], patience: 9)
  expect summary(outbox.next_packet(packet(room: 12))) == "8: 12 bytes, worth 0"
  expect summary(outbox.next_packet(packet(room: 20))) == "1 (0 to 0), 8: 20 bytes, worth 10"
  expect outbox.withdraw(1) == from_entry(1, 1)
  expect outbox.withdraw(1) is none
  expect summary(outbox.next_packet(packet())) == "8: 12 bytes, worth 0"
}

test "a packet's own options are planned as `fit` plans them, and never enter the outbox" {
  entries = Entries { size: 8, values: [1], minimum: 0 }
  request = packet([Option { id: 1, size: 2, value: 9, entries }, blocks(5, [1])], room: 12)
  var outbox = Outbox.new()
  plan = outbox.next_packet(request)
  expect plan == fit(request) and plan.waiting == [from_entry(1, 0), Waiting { id: 5 }]
  expect outbox.waiting() == []
}

test "a packet is from a short list while its options and the outbox's are more than 64" {
  options = List.filled_by(64, i => Option { id: 100 + i, size: 40 })
  var outbox = outbox_with(options, patience: each(0, 9))
  first = outbox.next_packet(packet())
  expect summary(first) == "8: 12 bytes, worth 0, from a short list" and first.waiting.size == 64

  _ = outbox.withdraw(100)
  second = outbox.next_packet(packet())
  expect summary(second) == "8: 12 bytes, worth 0" and second.waiting.size == 63
}

test "a dependency that went ahead is repeated, until nothing needs it" {
  var outbox = outbox_with(
    [
      Option { id: 1, size: 4, value: 5 },
      Option { id: 2, size: 16, value: 9, depends_on: [1] },
      Option { id: 3, size: 16, value: 7, depends_on: [1] },
    ],
    patience: 9,
  )

  first = outbox.next_packet(packet())
  expect summary(first) == "1, 2, 8: 32 bytes, worth 14" and first.waiting == whole([3])
  expect outbox.waiting() == whole([3]) and outbox.repeats() == [1]

  second = outbox.next_packet(packet())
  expect summary(second) == "1 again, 3, 8: 32 bytes, worth 7"
  expect offset_of(second, 1) < offset_of(second, 3)
  expect summary(outbox.next_packet(packet())) == "8: 12 bytes, worth 0"
  expect outbox.repeats() == []
}

// Option 3 waits, and depends on 2, which depends on 1. Both of those have been sent.
fn outbox_with_repeats() -> Outbox {
  var outbox = outbox_with(
    [
      Option { id: 1, size: 4, value: 1 },
      Option { id: 2, size: 4, value: 1, depends_on: [1] },
      Option { id: 3, size: 16, value: 1, depends_on: [2] },
    ],
    patience: 9,
  )

  _ = outbox.next_packet(packet(room: 20))
  outbox
}

test "a repeat is kept through others, is never waiting, and goes when its dependent is withdrawn" {
  var outbox = outbox_with_repeats()
  plan = outbox.next_packet(packet(room: 20))
  expect summary(plan) == "8: 12 bytes, worth 0" and plan.waiting == whole([3])
  expect outbox.withdraw(1) is none and outbox.repeats() == [1, 2]
  expect outbox.withdraw(3) == Waiting { id: 3 } and outbox.repeats() == []
}

test "putting in a repeat's id replaces it, unless that's refused" {
  var outbox = outbox_with_repeats()
  expect outbox.put(Option { id: 1, size: 4, depends_on: [3] }, 9) fails :dependency_cycle(1)
  expect outbox.repeats() == [1, 2]

  // Only the old option 2 depended on 1.
  outbox.put(Option { id: 2, size: 8, value: 6 }, 9)
  expect outbox.repeats() == [] and outbox.waiting() == whole([3, 2])
  expect summary(outbox.next_packet(packet())) == "2, 3, 8: 36 bytes, worth 7"
}

test "an outbox is full at 64 with its repeats, but one of those can still be replaced" {
  var outbox = outbox_with_repeats()
  for id in 100..161 { outbox.put(Option { id, size: 4 }, 9) }
  before = outbox.waiting()
  expect outbox.put(Option { id: 161, size: 4 }, 9) fails :full(161)
  expect outbox.waiting() == before and outbox.repeats() == [1, 2]

  outbox.put(Option { id: 1, size: 4 }, 9)
  expect outbox.put(Option { id: 161, size: 4 }, 9) fails :full(161)

  _ = outbox.withdraw(100)
  outbox.put(Option { id: 161, size: 4 }, 9)
  expect outbox.waiting().size == 63 and outbox.repeats() == [2]
}

test "a packet's own option can't have a repeat's id" {
  var outbox = outbox_with_repeats()
  expect outbox.next_packet(packet([Option { id: 1, size: 4 }])) fails :duplicate_id(1)
}

test "an option with entries isn't kept, but one with an empty list of them is" {
  var outbox = outbox_with(
    [
      blocks(1, [1]),
      Option { ..blocks(2, [], minimum: 0), value: 1 },
      Option { id: 3, size: 40, depends_on: [1, 2] },
    ],
    patience: 9,
  )

  expect summary(outbox.next_packet(packet())) == "1 (0 to 0), 2, 8: 28 bytes, worth 2"
  expect outbox.repeats() == [2]
}

test "each blocked option has its own problem, and stays for a packet that suits it" {
  var outbox = outbox_with(
    [
      Option { id: 1, size: 32, value: 9 },
      Option { id: 2, size: 4, value: 9, excludes: [8] },
      Option { id: 3, size: 4, value: 9, depends_on: [99] },
      blocks(4, [1, 1, 1, 1], minimum: 2),
    ],
    patience: 0,
  )

  expect summary(outbox.next_packet(packet())) == "4 (0 to 2), 8: 40 bytes, worth 3"
  expect outbox.blocked(packet()) == [
    Blocked { id: 1, problem: :no_room },
    Blocked { id: 2, problem: :conflict(2, 8) },
    Blocked { id: 3, problem: :missing_dependency(3, 99) },
    Blocked { id: 4, problem: :too_few_entries(4) },
  ]

  plan = outbox.next_packet(Request { format: tcp, options: [] })
  expect summary(plan) == "1, 2: 36 bytes, worth 18"
  expect plan.waiting == [Waiting { id: 3 }, from_entry(4, 3)] and outbox.waiting() == plan.waiting
}

test "a repeat is never blocked, though what depends on it may be" {
  expect outbox_with_repeats().blocked(packet(room: 12)) == [Blocked { id: 3, problem: :no_room }]
}

test "asking what's blocked fails if the packet would, or if a search gives up" {
  outbox = outbox_with([Option { id: 1, size: 4, depends_on: [2] }], patience: 0)
  expect outbox.blocked(packet(room: 8)) fails :no_room
  expect outbox.blocked(packet([Option { id: 1, size: 4 }])) fails :duplicate_id(1)
  expect outbox.blocked(packet([
    Option { id: 2, size: 4, depends_on: [1] },
  ])) fails :dependency_cycle(_)
  expect outbox.blocked(Request { ..packet(), max_states: 0 }) fails :too_many_states(0)
}

test "an option of low value goes once its patience has run out" {
  var outbox = outbox_with([Option { id: 28, size: 4, value: 5 }], patience: 2)
  busy = packet([blocks(5, [40, 20, 10])])
  for _ in 0..2 {
    plan = outbox.next_packet(busy)
    expect summary(plan) == "5 (0 to 2), 8: 40 bytes, worth 70" and plan.waiting == whole([28])
  }

  third = outbox.next_packet(busy)
  expect summary(third) == "5 (0 to 1), 8, 28: 36 bytes, worth 65"
  expect third.waiting == [from_entry(5, 2)] and outbox.waiting() == []

  fourth = outbox.next_packet(busy)
  expect summary(fourth) == "5 (0 to 2), 8: 40 bytes, worth 70" and fourth.waiting == []
}

test "due options are taken in order, and later ones are tried after one that can't go" {
  var outbox = outbox_with(
    [
      Option { id: 1, size: 20, value: 1 },
      Option { id: 2, size: 20, value: 50 },
      Option { id: 3, size: 8 },
    ],
    patience: 0,
  )

  expect outbox.blocked(packet()) == []
  expect summary(outbox.next_packet(packet())) == "1, 3, 8: 40 bytes, worth 1"
  expect outbox.waiting() == whole([2]) and outbox.blocked(packet()) == []
  expect summary(outbox.next_packet(packet())) == "2, 8: 32 bytes, worth 50"
}

test "a call that fails counts as no packet" {
  var outbox = outbox_with([Option { id: 1, size: 4 }], patience: 1)
  expect outbox.next_packet(packet(room: 8)) fails :no_room
  expect outbox.next_packet(packet([Option { id: 1, size: 4 }])) fails :duplicate_id(1)
  expect summary(outbox.next_packet(packet())) == "8: 12 bytes, worth 0"
  expect summary(outbox.next_packet(packet())) == "1, 8: 16 bytes, worth 0"
}

test "patience starts again when an option sends entries" {
  var outbox = outbox_with([blocks(1, [0, 0])], patience: 2)
  counts = List.filled_by(7, _ => outbox.next_packet(packet(room: 24)).fields.size)
  expect counts == [1, 1, 2, 1, 1, 2, 1]
}

test "a search that gives up fails the packet, and changes nothing" {
  var outbox = outbox_with([Option { id: 1, size: 4, value: 1 }], patience: each(0, 9))
  expect outbox.next_packet(Request { ..packet(), max_states: 0 }) fails :too_many_states(0)
  expect outbox.waiting() == whole([1])
}

// Each of the packet's own options wastes a byte, so the best are hard to find while there's room.
test "only the search for the whole packet has to find the best header" {
  request = Request { format: tcp, options: wasteful(62, minimum: 1), max_states: 10_000 }
  var outbox = outbox_with([Option { id: 100, size: 2 }], patience: 0)
  expect outbox.next_packet(request) fails :too_many_states(10_000)

  outbox.put(Option { id: 101, size: 38 }, 0)
  expect summary(outbox.next_packet(request)) == "100, 101: 40 bytes, worth 0"
}

test "a packet needs no search if the same options were offered and due before" {
  var outbox = Outbox.new()
  for _ in 0..3 {
    outbox.put(Option { id: 1, size: 4 }, 2)
    expect List.filled_by(4, _ => outbox.next_packet(packet()).size) == [12, 12, 16, 12]
    expect outbox.next_packet(packet(room: 8)) fails :no_room
    expect outbox.blocked(packet()) == [] and outbox.searches == 4
  }
}

test "a remembered plan numbers its entries for the packet that it's for" {
  var outbox = outbox_with([blocks(5, [1, 1, 1, 1])], patience: 9)
  _ = outbox.next_packet(packet())
  expect summary(outbox.next_packet(packet())) == "5 (3 to 3), 8: 24 bytes, worth 1"
  outbox.put(blocks(5, [1]), 9)
  expect summary(outbox.next_packet(packet())) == "5 (0 to 0), 8: 24 bytes, worth 1"
  expect outbox.searches == 2
}

test "an outbox remembers 64 packets, or as many as it's told to" {
  (capacity, is_default) = each((64, true), (2, false))
  var outbox = if is_default { Outbox.new() } else { Outbox.new(capacity) }
  for _ in 0..2 {
    for extra in 0..capacity { _ = outbox.next_packet(packet(room: 12 + extra)) }
  }

  expect outbox.searches == capacity

  for extra in [capacity, 0] { _ = outbox.next_packet(packet(room: 12 + extra)) }
  expect outbox.searches == capacity + 2
}

test "70,000 entries go through the largest room, with the least or the most patience" {
  entries = Entries { size: 1, values: List.filled(70_000, u32.max_value()) }
  var outbox = outbox_with([Option { id: 1, size: 1, entries }], patience: each(0, 1 << 56))
  request = Request { format: Format { room: 65_535 }, options: [] }
  expect outbox.next_packet(request).waiting == [from_entry(1, 65_534)]
  expect outbox.next_packet(request).fields.map(field => (field.first_entry, field.entry_count))
    == [(65_534, 4466)]
  expect outbox.waiting() == []
}

test "more entries take the next numbers, until their option has gone" {
  var outbox = outbox_with([blocks(5, [70, 60, 50, 40])], patience: 9)
  expect summary(outbox.next_packet(packet())) == "5 (0 to 2), 8: 40 bytes, worth 180"
  expect outbox.put_entries(5, [30, 20, 10]) == 4

  second = outbox.next_packet(packet())
  expect summary(second) == "5 (3 to 5), 8: 40 bytes, worth 90"
  expect second.waiting == [from_entry(5, 6)] and outbox.waiting() == second.waiting
  expect summary(outbox.next_packet(packet())) == "5 (6 to 6), 8: 24 bytes, worth 10"
  expect outbox.put_entries(5, [1]) fails :not_waiting(5)
}

test "more entries don't start an option's patience again, or use it up" {
  var outbox = outbox_with([blocks(30, [1])], patience: 2)
  busy = packet([blocks(5, [40, 20, 10])])
  for number in 1..=2 {
    expect summary(outbox.next_packet(busy)) == "5 (0 to 2), 8: 40 bytes, worth 70"
    expect outbox.put_entries(30, [1]) == number
  }

  third = outbox.next_packet(busy)
  expect summary(third) == "5 (0 to 0), 8, 30 (0 to 0): 36 bytes, worth 41"
  expect third.waiting == [from_entry(5, 1), from_entry(30, 1)]
}

test "an option that's blocked for too few entries goes once it has enough" {
  var outbox = outbox_with([blocks(4, [1, 1, 1, 1], minimum: 2)], patience: 9)
  expect summary(outbox.next_packet(packet())) == "4 (0 to 2), 8: 40 bytes, worth 3"
  expect outbox.blocked(packet()) == [Blocked { id: 4, problem: :too_few_entries(4) }]
  expect outbox.put_entries(4, [5]) == 4 and outbox.blocked(packet()) == []

  plan = outbox.next_packet(packet())
  expect summary(plan) == "4 (3 to 4), 8: 32 bytes, worth 6"
  expect plan.waiting == [] and outbox.waiting() == []
}

test "entries are refused for an option with no entry size, an unknown one or a repeat" {
  values = each<List<u32>>([1], [])
  var outbox = outbox_with(
    [
      Option { id: 1, size: 4, value: 5 },
      Option { id: 2, size: 16, value: 9, depends_on: [1] },
      Option { id: 3, size: 16, value: 7, depends_on: [1] },
    ],
    patience: 9,
  )

  expect outbox.put_entries(2, values) fails :no_entry_size(2)
  expect outbox.put_entries(99, values) fails :not_waiting(99)
  expect summary(outbox.next_packet(packet())) == "1, 2, 8: 32 bytes, worth 14"
  expect outbox.put_entries(1, values) fails :not_waiting(1)
  expect summary(outbox.next_packet(packet())) == "1 again, 3, 8: 32 bytes, worth 7"
}

test "an option with an empty list of entries can be given some, and is listed where it was" {
  var outbox = outbox_with([blocks(5, []), Option { id: 28, size: 4, value: 5 }], patience: 9)
  expect outbox.put_entries(5, []) == 0
  expect outbox.blocked(packet()) == [Blocked { id: 5, problem: :too_few_entries(5) }]
  expect outbox.put_entries(5, [40, 20]) == 0
  expect outbox.waiting() == whole([5, 28]) and outbox.blocked(packet()) == []
  expect summary(outbox.next_packet(packet())) == "5 (0 to 1), 8, 28: 36 bytes, worth 65"
}

test "once an empty list has been given entries, its option goes with one and isn't kept" {
  var outbox = outbox_with(
    [Option { ..blocks(1, [], minimum: 0), value: 1 }, Option { id: 2, size: 40, depends_on: [1] }],
    patience: 9,
  )

  expect outbox.put_entries(1, [1]) == 0
  expect summary(outbox.next_packet(packet(room: 16))) == "8: 12 bytes, worth 0"
  expect summary(outbox.next_packet(packet())) == "1 (0 to 0), 8: 24 bytes, worth 2"
  expect outbox.repeats() == []
}

test "withdrawing takes the later entries too, and an option that's put in anew starts from 0" {
  var outbox = outbox_with([blocks(5, [9, 9, 9, 9])], patience: 9)
  expect summary(outbox.next_packet(packet())) == "5 (0 to 2), 8: 40 bytes, worth 27"
  expect outbox.put_entries(5, [9, 9]) == 4
  expect outbox.withdraw(5) == from_entry(5, 3)
  expect outbox.put_entries(5, [9]) fails :not_waiting(5)

  outbox.put(blocks(5, [7]), 9)
  expect outbox.put_entries(5, [3]) == 1
  expect summary(outbox.next_packet(packet())) == "5 (0 to 1), 8: 32 bytes, worth 10"
}

test "a full outbox refuses an option, but takes entries" {
  var outbox = outbox_with([blocks(5, [40])], patience: 9)
  for id in 101..=163 { outbox.put(Option { id, size: 1, value: 1 }, 9) }
  last = Option { id: 164, size: 1, value: 1 }
  expect outbox.put(last, 9) fails :full(164)
  expect outbox.put_entries(5, [20]) == 1

  plan = outbox.next_packet(Request { format: tcp, options: [] })
  expect plan.fields.first_where(field => field.id == 5)?.entry_count == 2
  expect (plan.fields.size, plan.size, plan.total_value) == (23, 40, 82)
  expect outbox.waiting().size == 41
  outbox.put(last, 9)
}

// There's room for the last option in these tests only if the others are left out.
const large = Option { id: 9, size: 24 }

// Lists what each packet has from the outbox, and gives these options three entries after each.
fn packets_while_fed(edit outbox: Outbox, ids: [Int], count: Size) -> List<List<Int>> {
  List.filled_by(count, _ => {
    plan = outbox.next_packet(packet())
    for id in ids { _ = outbox.put_entries(id, [9, 9, 9]) }
    plan.fields.map(field => field.id).filter(id => id != timestamps.id).sorted()
  })
}

test "entries that come after a due option was left out wait their turn behind it" {
  var outbox = outbox_with([blocks(5, [9, 9, 9, 9]), large], patience: 0)
  expect packets_while_fed(edit outbox, [5], 2) == [[5], [5]]
  expect outbox.waiting() == [from_entry(5, 6), Waiting { id: 9 }]
  expect packets_while_fed(edit outbox, [5], 2) == [[9], [5]]
}

test "two options that are due by turns can't keep a third out" {
  var outbox = Outbox.new()
  for id in 1..=2 {
    outbox.put(Option { ..blocks(id, [9, 9, 9, 9]), excludes: [1, 2] }, 1)
  }

  outbox.put(large, 1)
  expect packets_while_fed(edit outbox, [1, 2], 8).has([9])
}

test "entries that come before a due option is left out keep their option's turn" {
  var outbox = outbox_with([blocks(5, [9, 9, 9, 9])], patience: 0)
  outbox.put(large, 1)
  expect packets_while_fed(edit outbox, [5], 1) == [[5]]
  expect packets_while_fed(edit outbox, [], 3) == [[5], [5], [9]]
}

test "an option that has sent nothing keeps its turn, though its first entries come late" {
  var outbox = outbox_with([blocks(5, []), large], patience: 0)
  _ = outbox.next_packet(packet(room: 12))
  _ = outbox.put_entries(5, [9, 9, 9, 9])
  expect packets_while_fed(edit outbox, [], 3) == [[5], [9], [5]]
}

test "an option that waits its turn is still due" {
  var outbox = outbox_with([blocks(5, [0, 0]), Option { id: 9, size: 40 }], patience: 0)
  for number in 0..4 {
    plan = outbox.next_packet(packet(room: 24))
    expect summary(plan) == "5 ({number} to {number}), 8: 24 bytes, worth 0"
    _ = outbox.put_entries(5, [0])
  }
}

test "an option that gives way is tried just after the last one that it waits for" {
  var outbox = outbox_with([blocks(5, [9, 9, 9, 9])], patience: 0)
  outbox.put(Option { ..large, id: 6 }, 2)
  outbox.put(large, 0)
  outbox.put(Option { ..large, id: 10 }, 2)
  _ = outbox.next_packet(packet(room: 24))
  _ = outbox.put_entries(5, [9])
  expect packets_while_fed(edit outbox, [], 5) == [[5], [6], [9], [5], [10]]
}

// If each packet copied the entries that had gone, this would run out of time.
test "an option can be given entries for as long as the caller likes" {
  var outbox = outbox_with([blocks(5, [1])], patience: 0)
  (request, values) = (Request { format: tcp, options: [] }, [u32(1); 4])
  for round in 0..200_000 {
    expect outbox.put_entries(5, values) == 4 * round + 1
    expect outbox.next_packet(request).waiting == [from_entry(5, 4 * round + 4)]
  }

  expect outbox.searches == 1
}

test "70,000 entries can be put in one at a time, and go through the largest room" {
  option = Option { id: 1, size: 1, entries: Entries { size: 1, values: [] } }
  var outbox = outbox_with([option], patience: 0)
  for number in 0..70_000 { expect outbox.put_entries(1, [u32.max_value()]) == number }
  request = Request { format: Format { room: 65_535 }, options: [] }
  expect outbox.next_packet(request).waiting == [from_entry(1, 65_534)]
  expect outbox.next_packet(request).fields[0].entry_count == 4466 and outbox.waiting() == []
}

const bare_ipv6 = Request { format: ipv6, options: [] }

test "entries that would overflow an IPv6 option's length byte wait for the next packet" {
  values = List.filled(20, u32(1))
  var outbox = outbox_with([blocks(5, values)], patience: 9)
  _ = outbox.put_entries(5, values)

  first = outbox.next_packet(bare_ipv6)
  expect summary(first) == "5 (0 to 30): 254 bytes, worth 31" and first.fields[0].size == 250
  expect first.waiting == [from_entry(5, 31)]
  expect summary(outbox.next_packet(bare_ipv6)) == "5 (31 to 39): 78 bytes, worth 9"
}

test "an option that's always over the limit is treated like one that's larger than the room" {
  options: List<Option> = [
    Option { id: 1, size: 257, value: 1 },
    Option { id: 2, size: 258, value: 9 },
    blocks(5, List.filled(40, u32(1)), minimum: 32),
  ]

  plan = fit(Request { format: ipv6, options })
  expect summary(plan) == "1: 262 bytes, worth 1" and plan.waiting == whole([2, 5])
  for id in [2, 5] {
    stricter = options.map(option => Option { ..option, is_required: option.id == id })
    expect fit(Request { format: ipv6, options: stricter }) fails :no_room
  }

  expect outbox_with(options, patience: 9).blocked(bare_ipv6)
    == [Blocked { id: 2, problem: :no_room }, Blocked { id: 5, problem: :no_room }]
}

test "any format can limit an option's size" {
  var request = packet([blocks(5, [40, 20, 10]), Option { id: 28, size: 4, value: 5 }])
  request.format.max_option_size = 18
  plan = fit(request)
  expect summary(plan) == "5 (0 to 1), 8, 28: 36 bytes, worth 65"
  expect plan.waiting == [from_entry(5, 2)]
}

const bare_tcp = Request { format: tcp, options: [] }

fn ids_in(plan: Plan) -> List<Int> { plan.fields.map(field => field.id).sorted() }

test "an outbox goes on when the best header is too hard to find" {
  set_time_limit(120s)
  var outbox = outbox_with([Option { id: 1, size: 3, value: 5 }], patience: 9)
  for id in 101..=122 {
    outbox.put(Option { id, size: 2, value: 5, depends_on: [1] }, 9)
  }

  expect outbox.blocked(bare_tcp) == []

  first = outbox.next_packet(bare_tcp)
  expect ids_in(first) == [1] + numbers(101, 107) and (first.size, first.total_value) == (20, 40)
  expect first.is_from_short_list

  second = outbox.next_packet(bare_tcp)
  expect ids_in(second) == [1] + numbers(108, 122) and second.fields[0].is_repeat
  expect (second.size, second.total_value) == (36, 75) and outbox.waiting() == []
  expect not second.is_from_short_list
}

test "being due doesn't jam an outbox" {
  set_time_limit(120s)
  var outbox = outbox_with([Option { id: 1, size: 2 }], patience: 1)
  for id in 101..=121 {
    outbox.put(Option { id, size: 1, alignment: Alignment { multiple: 2 }, depends_on: [1] }, 1)
  }

  expect summary(outbox.next_packet(bare_tcp)) == ": 0 bytes, worth 0"

  second = outbox.next_packet(bare_tcp)
  expect ids_in(second) == [1] + numbers(101, 107) and second.size == 16
  expect second.is_from_short_list

  third = outbox.next_packet(bare_tcp)
  expect ids_in(third) == [1] + numbers(108, 121) and third.fields[0].is_repeat
  expect third.size == 32 and not third.is_from_short_list
}

test "added entries don't jam an outbox" {
  set_time_limit(120s)
  var outbox = outbox_with(numbers(101, 116).map(id => blocks(id, [1])), patience: 9)
  for id in 101..=116 { _ = outbox.put_entries(id, List.filled(30, u32(1))) }
  expect outbox.blocked(bare_ipv6) == []

  for first in [101, 109] {
    plan = outbox.next_packet(bare_ipv6)
    expect ids_in(plan) == numbers(first, first + 7)
    expect plan.fields.all(field => field.entry_count == 31)
    expect (plan.size, plan.total_value) == (2014, 248)
      and plan.is_from_short_list == (first == 101)
  }
}

test "a full outbox empties, though each packet has an option of its own" {
  var outbox = outbox_with([Option { id: 99, size: 32, value: 1 }], patience: 0)
  for id in 101..=162 { outbox.put(Option { id, size: 1, value: 1 }, 9) }
  outbox.put(Option { id: 163, size: 1, value: 1 }, 0)
  expect outbox.blocked(packet()) == [Blocked { id: 99, problem: :no_room }]
  expect outbox.next_packet(packet([Option { id: 150, size: 1 }])) fails :duplicate_id(150)

  first = outbox.next_packet(packet())
  expect ids_in(first) == [8] + numbers(101, 107) + [163]
  expect (first.size, first.total_value) == (20, 8) and first.is_from_short_list
  expect first.waiting == whole([99] + numbers(108, 162)) and outbox.waiting() == first.waiting

  second = outbox.next_packet(packet())
  expect second.fields.size == 31 and ids_in(second).all(id => id == 8 or 108 <= id <= 162)
  expect (second.size, second.total_value) == (40, 30) and not second.is_from_short_list
}

// Each of these 64 depends on the one before, so with timestamps the last one needs 65 options.
fn chain() -> List<Option> {
  numbers(101, 164)
    .map(id => Option { id, size: 1, depends_on: if id > 101 { [id - 1] } else { [] } })
}

test "an option that needs more than 64 is blocked for a problem that shows without a search" {
  request = Request { ..packet(), format: ipv6 }
  expect outbox_with(chain(), patience: 9).blocked(request) == []
  expect outbox_with(chain(), patience: 9).blocked(packet())
    == numbers(131, 164).map(id => Blocked { id, problem: :no_room })

  last = Option { id: 164, size: 1, depends_on: [163] }
  (option, problem) = each<(Option, Problem)>(
    (Option { ..last, size: 258 }, :no_room),
    (Option { ..last, size: 258, excludes: [164, 7, 8] }, :conflict(164, 8)),
    (Option { ..last, depends_on: [163, 7] }, :missing_dependency(164, 7)),
    (Option { ..last, entries: Entries { size: 1, values: [] } }, :too_few_entries(164)),
  )

  outbox = outbox_with(chain()[..63] + [option], patience: 9)
  expect outbox.blocked(request) == [Blocked { id: 164, problem }]
}

test "asking a full outbox what's blocked still fails for a request's own problems" {
  outbox =
    outbox_with(numbers(101, 164).map(id => Option { id, size: 1, depends_on: [id + 1000] }), 9)
  expect outbox.blocked(packet(room: 8)) fails :no_room
  expect outbox.blocked(packet([Option { id: 164, size: 1 }])) fails :duplicate_id(164)
  expect outbox.blocked(packet([
    Option { id: 1164, size: 1, depends_on: [164] },
  ])) fails :dependency_cycle(_)

  own = numbers(201, 264).map(id => Option { id, size: 1 })
  expect outbox.blocked(packet(own[..63])).size == 64
  expect outbox.blocked(packet(own)) fails :too_many_options(65)
}

// The option that isn't required leads the search for the best header to an order that fits. With
// only the others, it takes more than eight states to find one.
test "asking what's blocked doesn't give up where the search for the best header wouldn't" {
  options = [(1, 2, 4, 1), (2, 1, 4, 3), (3, 1, 1, 0), (4, 2, 2, 0)].map(
    ((id, size, multiple, remainder)) => Option {
      id,
      size,
      value: if id == 4 { 1 } else { 0 },
      alignment: Alignment { multiple, remainder },
      is_required: id != 3,
    }
  )

  request = Request { format: Format { room: 6 }, options, max_states: 8 }
  expect fit(request).size == 6 and Outbox.new().blocked(request) == []
}

// Fills an outbox with options that never fit.
fn filled_up(take outbox: Outbox) -> Outbox {
  for id in outbox.waiting().size + outbox.repeats().size..64 {
    outbox.put(Option { id: 1000 + id, size: 9000 }, 9)
  }

  outbox
}

test "a short list has the repeats and later options that it or the packet depends on" {
  var outbox = outbox_with_repeats()
  for id in 11..=19 {
    outbox.put(Option { id, size: 1, value: 1, depends_on: if id == 11 { [19] } else { [] } }, 9)
  }

  outbox.put(Option { id: 20, size: 1 }, 9)
  outbox = filled_up(outbox)
  plan =
    outbox.next_packet(packet([Option { id: 7, size: 1, value: 1, depends_on: [20] }], room: 60))
  expect ids_in(plan) == [1, 2, 3, 7, 8] + numbers(11, 17) + [19, 20] and plan.is_from_short_list
  expect plan.waiting[0] == Waiting { id: 18 } and plan.waiting == outbox.waiting()
}

test "an option that isn't on a short list counts as left out, and goes first once it's due" {
  var outbox = outbox_with(numbers(11, 18).map(id => Option { id, size: 4 }), patience: 9)
  outbox.put(Option { id: 19, size: 4, value: 5 }, 2)
  outbox = filled_up(outbox)
  for _ in 0..2 {
    expect summary(outbox.next_packet(packet())) == "8: 12 bytes, worth 0, from a short list"
  }

  expect summary(outbox.next_packet(packet())) == "8, 19: 16 bytes, worth 5, from a short list"
  expect outbox.searches == 2
}

test "a packet fails if its own options and the short list are more than 64, or make a cycle" {
  var outbox = outbox_with(numbers(11, 30).map(id => Option { id, size: 4 }), patience: 9)
  outbox.put(Option { id: 31, size: 4, depends_on: [32] }, 9)
  (before, own) = (outbox.waiting(), numbers(201, 264).map(id => Option { id, size: 40 }))
  expect outbox.next_packet(packet(own)) fails :too_many_options(65)
  expect outbox.next_packet(packet(own[..56])) fails :too_many_options(65)
  expect outbox.next_packet(packet(own[..50], room: 8)) fails :no_room
  expect outbox.next_packet(
    packet(own[..50] + [Option { id: 32, size: 4, depends_on: [31] }])
  ) fails :dependency_cycle(_)
  expect outbox.waiting() == before and outbox.next_packet(packet(own[..55])).is_from_short_list
}

test "an option that needs more than 64 only fails a packet once it's on the short list" {
  var outbox = outbox_with(chain()[..63], patience: 9)
  var request = Request { ..packet(), format: ipv6 }
  outbox.put(chain()[63], 1)
  expect outbox.next_packet(request).is_from_short_list
  expect outbox.next_packet(request) fails :too_many_options(65)
  expect outbox.next_packet(packet()).is_from_short_list
}

// If each packet copied the entries that wait, this would run out of time.
test "a long backlog drains quickly" {
  var outbox = outbox_with([blocks(5, List.filled(300_000, u32(9)))], patience: 9)
  request = packet()
  for round in 0..100_000 {
    plan = outbox.next_packet(request)
    field = plan.fields.first_where(field => field.id == 5) else panic("5 wasn't sent")
    expect (field.first_entry, field.entry_count) == (3 * round, 3)
    expect (plan.size, plan.total_value, plan.is_from_short_list) == (40, 27, false)
  }

  expect outbox.waiting() == []
}

type Backlog = put_in | added | fed | left_out | under_minimum | over_room | own | beside_too_many

// Each packet has other values, so none is remembered.
test "no call is slow for entries that couldn't fit, wherever they wait" {
  (backlog, count) = (each(Backlog.all), 2_000_000)
  values = List.filled_by(count, i => u32(i + 1))
  var outbox = Outbox.new(), request = packet([Option { id: 1, size: 1 }])
  match backlog {
    :put_in | :fed | :beside_too_many => outbox.put(blocks(5, values), 9)
    :added => {
      outbox.put(blocks(5, []), 0)
      _ = outbox.put_entries(5, values)
    }
    :left_out => outbox.put(Option { ..blocks(5, values), excludes: [8] }, 9)
    :under_minimum => outbox.put(blocks(5, values, minimum: count + 1), 9)
    :over_room => outbox.put(blocks(5, values, minimum: count), 9)
    :own => request.options.push(blocks(5, values))
  }

  if backlog == :beside_too_many {
    for id in 100..160 { request.options.push(Option { id, size: 99 }) }
    for id in 200..202 { outbox.put(Option { id, size: 99 }, 9) }
  }

  blocked: List<Problem> = match backlog {
    :left_out => [:conflict(5, 8)]
    :under_minimum => [:too_few_entries(5)]
    :over_room => [:no_room]
    else => []
  }

  for round in 1..=2000 {
    request.options[1].value = u32(round)
    if backlog == :fed { _ = outbox.put_entries(5, [1, 1, 1]) }
    unsent = outbox.next_packet(request).waiting.first_where(each => each.id == 5)
    expect unsent?.first_entry()
      == if blocked != [] { 0 } else if backlog == :own { 3 } else { 3 * round }
    if round % 10 == 0 {
      expect outbox.blocked(request).filter(each => each.id == 5).map(each => each.problem)
        == blocked
    }
  }
}

test "an option is stranded if its dependency's last entry goes without it" {
  first = Option { id: 1, size: 12, value: 1 }
  dependent = Option { id: 6, size: 8, value: 50, depends_on: [5] }
  var outbox = outbox_with([first, blocks(5, [9]), dependent], patience: 0)
  expect ids_in(outbox.next_packet(packet())) == [1, 5, 8]
  expect outbox.blocked(packet()) == [Blocked { id: 6, problem: :missing_dependency(6, 5) }]

  var other = copy outbox
  expect ids_in(other.next_packet(packet([blocks(5, [1])]))) == [5, 6, 8]
  outbox.put(blocks(5, [1]), 9)
  expect ids_in(outbox.next_packet(packet())) == [5, 6, 8]

  // If it's due before its dependency, it takes that along.
  var ahead = outbox_with([dependent, first, blocks(5, [9])], patience: 0)
  expect ids_in(ahead.next_packet(packet())) == [5, 6, 8]
}
