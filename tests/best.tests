import random
import ../headerfit { Format, Request, fit, ipv6 }
import ./compare { expect_best }
import ./model { best_score, best_score_by_bytes, best_score_by_subsets, legal_score, problems_of }
import ./samples { edge_request, large_request, random_request, tangled_request }

test "the plan is legal, and no subset in any order beats it" (seed: u64) {
  var rng = random.new(seed)
  for round in 0..35 {
    request = random_request(edit rng, round % 7, 32)
    expect_best(request, best_score(request))
  }
}

// With this many options, the search's quick passes leave subsets out.
test "the plan is the best for up to 11 options" (seed: u64) {
  set_time_limit(120s)
  var rng = random.new(seed)
  for count in 7..=11 {
    request = random_request(edit rng, count, 40)
    expect_best(request, best_score_by_subsets(request))
  }
}

test "no header is better for having more filler than it needs" (seed: u64) {
  var rng = random.new(seed)
  for count in 0..=8 {
    request = random_request(edit rng, count, 40)
    expect_best(request, best_score_by_bytes(request))
  }
}

test "the plan is the best in IPv6's 2,046 bytes" (seed: u64) {
  var rng = random.new(seed)
  request = large_request(edit rng, 6, ipv6)
  expect_best(request, best_score_by_bytes(request))

  unlimited = Request { ..request, format: Format { ..ipv6, max_option_size: ipv6.room } }
  expect_best(unlimited, best_score_by_bytes(unlimited))
}

test "the plan is the best that keeps any limit on an option's size" (seed: u64) {
  var rng = random.new(seed), request = random_request(edit rng, 6, 40)
  for limit in 0..=20 {
    request.format.max_option_size = limit
    expect_best(request, best_score_by_subsets(request))
  }
}

test "the plan is the best in a room of up to 65,535 bytes" (seed: u64) {
  var rng = random.new(seed)
  room = 65_535 >> rng.below(10)
  format = Format { room, start: rng.below(65_536), word_size: 1 + rng.below(room / 16) }
  request = large_request(edit rng, 5, format)
  expect_best(request, best_score_by_subsets(request))
}

test "the plan is the best when every number is at a limit" (seed: u64) {
  var rng = random.new(seed)
  for count in 1..=4 {
    request = edge_request(edit rng, count)
    expect_best(request, best_score_by_subsets(request))
  }
}

// No model can try this many, so this looks for a panic, or a plan that isn't legal.
test "up to 64 options with numbers at their limits get an answer" (seed: u64) {
  var rng = random.new(seed)
  request = Request { ..edge_request(edit rng, 1 + rng.below(64)), max_states: 2000 }
  plan = fit(request) catch problem {
    expect problem is :no_room | :too_many_states(2000) or problems_of(request).has(problem)
    return
  }

  expect legal_score(request, plan) is not none
}

test "a failure names a problem that the request really has" (seed: u64) {
  var rng = random.new(seed)
  for round in 0..30 {
    request = tangled_request(edit rng, 1 + round % 6)
    expect_best(request, best_score_by_subsets(request))
  }
}

test "a search that runs out of states fails, and never returns a worse plan" (seed: u64) {
  var rng = random.new(seed)
  request = random_request(edit rng, 6, 32)
  best = fit(request) catch _ { return }
  for max_states in u32(0)..100 {
    plan = fit(Request { ..request, max_states }) catch problem {
      expect problem == :too_many_states(max_states)
      continue
    }

    expect plan == best
  }
}

test "each option and entry is either sent or waiting, and never both" (seed: u64) {
  var rng = random.new(seed)
  request = random_request(edit rng, 6, 32)
  plan = fit(request) catch _ { return }
  for option in request.options {
    sent = plan.fields.filter(field => field.id == option.id).map(field => field.entry_count)
    waiting = plan.waiting.filter(each => each.id == option.id).map(each => each.part)
    offered = option.entries?.values.size else 0
    match waiting {
      [] => expect sent == [offered]
      [:whole] => expect sent == []
      [:entries_from(first)] => expect sent == [first] and first < offered
      else => panic("option {option.id} is waiting twice")
    }
  }

  expect plan.waiting.all(each => request.options.any(option => option.id == each.id))
}
