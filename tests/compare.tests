// Compares what `fit` says with what a model says.

import ../headerfit { Request, fit }
import ./model { Score, legal_score }

pub fn expect_best(request: Request, best: Score?) {
  plan = fit(request) catch problem {
    expect problem is not :too_many_states(_)
    expect best is none
    return
  }

  expect best is not none
  expect legal_score(request, plan) == best
}
