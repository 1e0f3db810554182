import ../headerfit {
  Alignment, Entries, Format, Id, Option, Plan, Problem, Request, Waiting, fit, max_options,
}
import ./helpers { blocks, timestamps }

fn at(multiple: Int, remainder: Int) -> Alignment { Alignment { multiple, remainder } }

fn fit_in(room: Int, options: [Option]) -> Plan {
  fit(Request { format: Format { room, word_size: 4 }, options })
}

fn places(plan: Plan) -> List<(Id, Int)> { plan.fields.map(field => (field.id, Int(field.offset))) }

fn waiting_ids(plan: Plan) -> List<Id> { plan.waiting.map(waiting => waiting.id) }

test "a small option takes the place of filler" {
  plan = fit_in(40, [
    Option { id: 1, size: 10, value: 1, alignment: at(4, 2) },
    Option { id: 2, size: 2, value: 1 },
  ])

  expect places(plan) == [(2, 0), (1, 2)] and plan.size == 12
}

test "two options beat the one that's worth most for its size" {
  plan = fit_in(8, [
    Option { id: 1, size: 5, value: 7 },
    Option { id: 2, size: 4, value: 4 },
    Option { id: 3, size: 4, value: 4 },
  ])

  expect plan.total_value == 8 and waiting_ids(plan) == [1]
}

test "a tie goes to the shorter header, and then to less filler" {
  long = Option { id: 1, size: 7, value: 5 }
  expect waiting_ids(fit_in(8, [long, Option { id: 2, size: 3, value: 5 }])) == [1]
  expect waiting_ids(fit_in(8, [Option { id: 2, size: 5, value: 5 }, long])) == [2]
}

test "an option with no value is sent only in place of filler" {
  needed = Option { id: 1, size: 2, is_required: true }
  expect waiting_ids(fit_in(40, [needed, Option { id: 2, size: 2 }])) == []
  expect waiting_ids(fit_in(40, [needed, Option { id: 2, size: 3 }])) == [2]
}

test "a required option pushes out a valuable one" {
  plan = fit_in(8, [
    Option { id: 1, size: 8, value: 1000 },
    Option { id: 2, size: 1, is_required: true },
  ])

  expect places(plan) == [(2, 0)] and waiting_ids(plan) == [1]
}

test "required options fail if their bytes fit and their alignment doesn't" {
  options = [1, 2, 3].map(id => Option { id, size: 2, alignment: at(4, 0), is_required: true })
  expect fit_in(8, options) fails :no_room
  expect fit_in(12, options).size == 12
}

test "the padding at the end has to fit too" {
  expect fit_in(7, [Option { id: 1, size: 5, is_required: true }]) fails :no_room

  format = Format { room: 5, start: 2, word_size: 8 }
  expect fit(Request { format, options: [] }) fails :no_room
  expect fit(Request { format: Format { ..format, room: 6 }, options: [] }).size == 6
}

test "no options, or no room, makes an empty header" {
  expect fit_in(40, []).size == 0
  expect waiting_ids(fit_in(0, [Option { id: 1, size: 1, value: 1 }])) == [1]
}

test "an id can't be used twice" {
  expect fit_in(40, [7, 8, 7].map(id => Option { id, size: 1 })) fails :duplicate_id(7)
}

test "the last of 64 options can be chosen, and 65 are refused" {
  options = List.filled_by(max_options + 1, id => Option { id, size: 4, value: u32(id) })
  expect places(fit_in(4, options[..max_options])) == [(63, 0)]
  expect fit_in(4, options) fails :too_many_options(65)
}

test "an option follows what it depends on, even if that takes more filler" {
  plan = fit_in(40, [
    Option { id: 1, size: 2, value: 1, depends_on: [2] },
    Option { id: 2, size: 10, value: 1, alignment: at(4, 2) },
  ])

  expect places(plan) == [(2, 2), (1, 12)] and plan.size == 16
}

test "a required option brings its whole chain of dependencies" {
  plan = fit_in(4, [
    Option { id: 1, size: 1, is_required: true, depends_on: [2] },
    Option { id: 2, size: 1, depends_on: [3] },
    Option { id: 3, size: 1 },
    Option { id: 4, size: 2, value: 9 },
  ])

  expect places(plan) == [(3, 0), (2, 1), (1, 2)] and waiting_ids(plan) == [4]
}

test "an option waits if what it depends on is too large, or wasn't offered" {
  dependent = Option { id: 1, size: 1, value: 9, depends_on: [2] }
  expect waiting_ids(fit_in(8, [dependent, Option { id: 2, size: 8 }])) == [1, 2]
  expect waiting_ids(fit_in(8, [dependent])) == [1]
  expect fit_in(8, [Option { ..dependent, is_required: true }]) fails :missing_dependency(1, 2)
}

test "a cycle of dependencies is refused" {
  first = Option { id: 1, size: 1, depends_on: [2] }
  expect fit_in(8, [first, Option { id: 2, size: 1, depends_on: [1] }]) fails :dependency_cycle(1)
  expect fit_in(8, [Option { ..first, depends_on: [1] }]) fails :dependency_cycle(1)
}

test "an exclusion works both ways, and takes the loser's dependents with it" {
  first = Option { id: 1, size: 1, value: 4, excludes: [2] }
  second = Option { id: 2, size: 1, value: 2 }
  third = Option { id: 3, size: 1, value: 3, depends_on: [2] }
  expect waiting_ids(fit_in(40, [first, second, third])) == [1]
  expect waiting_ids(fit_in(40, [Option { ..first, value: 6 }, second, third])) == [2, 3]
}

test "only one of a group is sent" {
  group = [1, 2, 3].map(id => Option { id, size: 1, value: u32(id), excludes: [1, 2, 3, 99] })
  expect waiting_ids(fit_in(40, group)) == [1, 2]
}

test "required options that exclude each other fail, as do those whose dependencies do" {
  first = Option { id: 1, size: 1, is_required: true, excludes: [2] }
  second = Option { id: 2, size: 1 }
  third = Option { id: 3, size: 1, is_required: true, depends_on: [2] }
  expect fit_in(40, [first, Option { ..second, is_required: true }]) fails :conflict(1, 2)
  expect fit_in(40, [first, second, third]) fails :conflict(1, 2)
}

test "TCP has room for four SACK blocks, or three beside timestamps" {
  sack = blocks(5, [4, 3, 2, 1])
  expect fit_in(40, [sack]).waiting == []

  plan = fit_in(40, [timestamps, sack])
  expect plan.size == 40 and plan.total_value == 9
  expect plan.waiting == [Waiting { id: 5, part: :entries_from(3) }]
}

test "an entry gives way to an option that's worth more" {
  plan = fit_in(40, [timestamps, blocks(5, [9, 9, 2]), Option { id: 1, size: 4, value: 3 }])
  expect plan.waiting == [Waiting { id: 5, part: :entries_from(2) }]
}

test "a valuable entry can't be sent without those before it" {
  expect fit_in(20, [blocks(5, [1, 1, 100])]).total_value == 2
}

test "an option is never sent with fewer entries than its minimum" {
  pair = Option { id: 1, size: 2, entries: Entries { size: 4, values: [5, 5, 5], minimum: 2 } }
  expect fit_in(8, [pair]).waiting == [Waiting { id: 1, part: :whole }]
  expect fit_in(8, [Option { ..pair, is_required: true }]) fails :no_room
  expect fit_in(12, [Option { ..pair, is_required: true }]).fields[0].entry_count == 2
}

test "an option that hasn't enough entries to offer waits" {
  expect waiting_ids(fit_in(40, [Option { ..blocks(5, []), value: 1 }])) == [5]
  expect fit_in(40, [Option { ..blocks(5, []), is_required: true }]) fails :too_few_entries(5)
}

test "a required option can go in the gap before an optional one" {
  plan = fit_in(8, [
    Option { id: 1, size: 3, is_required: true },
    Option { id: 2, size: 5, value: 1, alignment: at(4, 3) },
  ])

  expect places(plan) == [(1, 0), (2, 3)]
}

test "of many options with one shape, the required and the most valuable are sent" {
  var options =
    List.filled_by(64, id => Option { id, size: 3, value: u32(id), alignment: at(4, 0) })
  options[2].is_required = true
  plan = fit_in(40, options)
  expect plan.fields.map(field => field.id).sorted() == [2, 55, 56, 57, 58, 59, 60, 61, 62, 63]
}

test "each problem has a message that names its cause" {
  problems: List<Problem> = [
    :too_many_options(65),
    :duplicate_id(7),
    :dependency_cycle(7),
    :missing_dependency(7, 8),
    :too_few_entries(7),
    :conflict(7, 8),
    :no_room,
    :too_many_states(100),
  ]

  expect problems.map(problem => "{problem}") == [
    "65 options were offered, and the most is 64",
    "two options have the id 7",
    "option 7 depends on itself",
    "option 7 needs option 8, which wasn't offered",
    "option 7 is needed, but has fewer entries than its minimum",
    "options 7 and 8 are both needed, but can't go together",
    "the required options and their filler don't fit in the header",
    "the search needs more than max_states, which is 100",
  ]
}
