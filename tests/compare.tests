// Compares what `fit` says with what a model says.

import ../headerfit { Request, fit }
import ./model { Score, legal_score, problems_of }

// A request with several problems may fail with any of them. One that has none may only fail for
// lack of room, and only if no header is legal.
pub fn expect_best(request: Request, best: Score?) {
  problems = problems_of(request)
  plan = fit(request) catch problem {
    expect problems.has(problem) or (problems == [] and problem == :no_room and best is none)
    return
  }

  expect problems == [] and best is not none
  expect legal_score(request, plan) == best
}
