import ../headerfit { Option, Outbox, Refusal, Waiting }

fn outbox_with(options: [Option], patience: Size) -> Outbox {
  var outbox = Outbox.new()
  for option in options { outbox.put(option, patience) }
  outbox
}

fn whole(ids: [Int]) -> List<Waiting> { ids.map(id => Waiting { id }) }

test "an option is refused if it's already waiting, is required or makes a cycle" {
  var outbox = outbox_with([Option { id: 1, size: 4, value: 3, depends_on: [2] }], patience: 9)
  expect outbox.put(Option { id: 1, size: 4 }, 9) fails :already_waiting(1)
  expect outbox.put(Option { id: 3, size: 4, is_required: true }, 9) fails :required(3)
  expect outbox.put(Option { id: 2, size: 4, depends_on: [1] }, 9) fails :dependency_cycle(2)
  expect outbox.waiting() == whole([1])

  outbox.put(Option { id: 2, size: 4, value: 1 }, 9)
  expect outbox.waiting() == whole([1, 2])
}

test "a cycle of any length is refused, until one of its options is withdrawn" {
  chain = [1, 2, 3].map(id => Option { id, size: 4, depends_on: [99, id + 1] })
  var outbox = outbox_with(chain, patience: 0)
  expect outbox.put(Option { id: 7, size: 4, depends_on: [7] }, 0) fails :dependency_cycle(7)

  last = Option { id: 4, size: 4, depends_on: [1] }
  expect outbox.put(last, 0) fails :dependency_cycle(4)
  expect outbox.withdraw(2) == Waiting { id: 2 }
  outbox.put(last, 0)
  expect outbox.waiting() == whole([1, 3, 4])
  expect outbox.withdraw(2) is none
}

test "a refusal says why" {
  expect [Refusal.required(1), :already_waiting(2), :dependency_cycle(3)].map(each => "{each}") == [
    "option 1 is required, so it can't wait in an outbox",
    "an option with the id 2 is already waiting",
    "option 3 would depend on itself",
  ]
}
