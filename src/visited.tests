fn visit(bits: Int, end: u32, value: Int, payload: u32 = 0) -> Visit {
  Visit { open: OptionSet { bits: u64(bits) }, value, end, payload }
}

test "a visit is skipped only if an earlier one is as short and as good" {
  var visited = Visited.new()
  expect visited.add(visit(1, end: 8, value: 5, payload: 6))
  expect not visited.add(visit(1, end: 8, value: 5, payload: 6))
  expect not visited.add(visit(1, end: 9, value: 4, payload: 9))
  expect visited.add(visit(2, end: 9, value: 4))
  expect visited.add(visit(1, end: 7, value: 1))
  expect visited.add(visit(1, end: 9, value: 6))
  expect visited.add(visit(1, end: 8, value: 5, payload: 7))
}

test "nothing is forgotten as the table grows" {
  var visited = Visited.new()
  for bits in 1..=1000 { expect visited.add(visit(bits, 0, 0)) }
  for bits in 1..=1000 { expect not visited.add(visit(bits, 0, 0)) }
}

test "a table at its largest size forgets, and never skips a new visit" {
  var visited = Visited.new(most_slots: 64)
  for bits in 1..=1000 { expect visited.add(visit(bits, 0, 0)) }
  expect visited.slots.size == 64
  expect visited.add(visit(1, 0, 0))
}
