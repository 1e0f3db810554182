import random
import ../headerfit { Entries, Option, Planner, Request, fit, tcp }
import ./samples { random_request }

fn request_for(value: u32) -> Request {
  entries = Entries { size: 8, values: [1, value] }
  Request { format: tcp, options: [Option { id: 5, size: 2, entries }] }
}

test "a repeated request needs no search, and the smallest change to it does" {
  var planner = Planner.new()
  expect [u32(1), 1, 2, 1, 2].map(value => planner.fit(request_for(value)).total_value)
    == [2, 2, 3, 2, 3]
  expect planner.searches == 2
}

test "the request that was used longest ago is forgotten first" {
  var planner = Planner.new(capacity: 2)
  for value in [u32(1), 2, 1, 3, 1] { _ = planner.fit(request_for(value)) }
  expect planner.searches == 3

  _ = planner.fit(request_for(2))
  expect planner.searches == 4
}

test "a planner remembers 64 requests by default" {
  var planner = Planner.new()
  for _ in 0..2 {
    for value in u32(0)..64 { _ = planner.fit(request_for(value)) }
  }

  expect planner.searches == 64

  for value in [u32(64), 0] { _ = planner.fit(request_for(value)) }
  expect planner.searches == 66
}

test "a failure is remembered too" {
  var planner = Planner.new()
  request = Request { format: tcp, options: [Option { id: 1, size: 41, is_required: true }] }
  for _ in 0..2 { expect planner.fit(request) fails :no_room }
  expect planner.searches == 1
}

test "a planner answers as a fresh search does" (seed: u64, picks: List<u8>) {
  var rng = random.new(seed), planner = Planner.new(capacity: 3)
  requests = List.filled_by(5, _ => random_request(edit rng, 4, 24))
  for pick in picks {
    request = requests[Int(pick) % requests.size]
    plan = planner.fit(request) catch problem {
      expect fit(request) fails problem
      continue
    }

    expect plan == Frozen.of(fit(request))
  }
}
