// What an outbox's claims mean, and why its packets keep them.

part of outbox

// Whether a plan is the best legal header that has the due options that can go.
spec fn is_answer(request: Request, due: [Id], plan: Plan) -> Bool {
  has_unique_ids(request.options)
    and plan.format == request.format
    and is_best_with(request, taken(request, due), plan.fields, plan.size)
    and plan.total_value == value_of(plan.fields, request.options)
}

spec fn Outcome.is_right_for(self, offer: Offer) -> Bool {
  match self {
    :planned(plan) => is_answer(offer.request, offer.due, plan)
    :failed(problem) => is_true_failure(offer.request, problem)
  }
}

proof fn marks_change_nothing(request: Request, fields: [Field], marked: [Field], size: Int) {
  require have_same_places(marked, fields), is_legal(request, fields, size)
  claim is_legal(request, marked, size)
  claim rules.standing(request, marked, size) == rules.standing(request, fields, size)
  claim every id: Id { has_id(marked, id) == has_id(fields, id) }

  prove every count in 0..=fields.size {
    every id: Id { has_id(marked[..count], id) == has_id(fields[..count], id) }
  }
}
