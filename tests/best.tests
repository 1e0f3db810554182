import random
import ../headerfit { Request, fit }
import ./model { Score, best_score, legal_score }
import ./samples { random_request }

fn expect_best(request: Request, best: Score?) {
  plan = fit(request) catch _ {
    expect best is none
    return
  }

  expect best is not none
  expect legal_score(request, plan) == best
}

test "the plan is legal, and no subset in any order beats it" (seed: u64) {
  var rng = random.new(seed)
  for count in 0..=6 {
    request = random_request(edit rng, count, 32)
    expect_best(request, best_score(request))
  }
}
