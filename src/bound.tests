import ./candidates { prepare }
import ./request { Entries, Format, Option, Request }

fn bound_for(options: List<Option>, room: Int) -> Bound {
  Bound.new(prepare(Request { format: Format { room }, options }), room)
}

const both = OptionSet { bits: 0b11 }

test "the densest bytes go first, and the last option may be cut" {
  bound = bound_for([Option { id: 0, size: 4, value: 4 }, Option { id: 1, size: 2, value: 10 }], 8)
  expect [0, 1, 2, 4, 8].map(room => bound.most_value(both, room)) == [0, 5, 10, 12, 14]
  expect bound.most_value(only(0), 4) == 4
  expect bound.most_payload(both) == 6
}

test "an entry shares its value with the bytes that have to come before it" {
  bound =
    bound_for([Option { id: 0, size: 2, entries: Entries { size: 4, values: [0, 20, 4, 9] } }], 14)
  expect [5, 10, 14].map(room => bound.most_value(both, room)) == [10, 20, 24]
}

test "a required option counts only for its further entries" {
  entries = Entries { size: 4, values: [50, 8] }
  bound = bound_for([Option { id: 0, size: 2, value: 100, entries, is_required: true }], 40)
  expect bound.most_value(both, 40) == 8 and bound.most_payload(both) == 4
}
