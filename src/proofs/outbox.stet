// What an outbox's claims mean, and why its packets keep them.

part of outbox

spec fn are_different(queue: [Queued]) -> Bool {
  every i in 0..queue.size {
    every j in 0..i { queue[j].option.id != queue[i].option.id }
  }
}

spec fn Outbox.is_waiting(self, id: Id) -> Bool {
  any queued in @queue { queued.option.id == id }
}

// Whether `whole` is the request, followed by what's left of each waiting option and by the
// repeats.
spec fn Outbox.is_added(self, request: Request, whole: Request) -> Bool {
  own = request.options.size
  whole.format == request.format
    and whole.max_states == request.max_states
    and whole.options.size == own + @queue.size + @kept.size
    and whole.options[..own] == request.options
    and (every i, queued in @queue { queued.is_offered_as(whole.options[own + i]) })
    and whole.options[own + @queue.size..] == @kept
}

spec fn due_ids(queue: [Queued]) -> [Id] {
  last = queue.last() else return []
  earlier = due_ids(queue[..queue.size - 1])
  if last.patience_left == 0 { earlier + [last.option.id] } else { earlier }
}

// Whether a plan is the best legal header that has the due options that can go.
spec fn is_answer(request: Request, due: [Id], plan: Plan) -> Bool {
  has_unique_ids(request.options)
    and plan.format == request.format
    and is_best_with(request, taken(request, due), plan.fields, plan.size)
    and plan.total_value == value_of(plan.fields, request.options)
}

spec fn Outcome.is_right_for(self, offer: Offer) -> Bool {
  match self {
    :planned(plan) => is_answer(offer.request, offer.due, plan)
    :failed(problem) => is_true_failure(offer.request, problem)
  }
}

proof fn marks_change_nothing(request: Request, fields: [Field], marked: [Field], size: Int) {
  require have_same_places(marked, fields), is_legal(request, fields, size)
  claim is_legal(request, marked, size)
  claim rules.standing(request, marked, size) == rules.standing(request, fields, size)
  claim every id: Id { has_id(marked, id) == has_id(fields, id) }

  prove every count in 0..=fields.size {
    every id: Id { has_id(marked[..count], id) == has_id(fields[..count], id) }
  }
}

proof fn fields_continue(
  outbox: Outbox,
  request: Request,
  whole: Request,
  fields: [Field],
  size: Int,
) {
  require outbox.is_added(request, whole), has_unique_ids(whole.options)
  require is_legal(whole, fields, size)
  claim every queued in outbox.queue { not is_offered(outbox.kept, queued.option.id) }
  claim every i, queued in outbox.queue {
    every field in fields {
      left = queued.option.entries_offered()
      if field.id == queued.option.id { min(left, 1) <= field.entry_count <= left }
    }
  } by {
    prove rules.may_carry(whole.options[request.options.size + i], field.entry_count)
  }
}

// No option is taken until a due one can go, so the first of those is.
proof fn first_due_is_taken(queue: [Queued], request: Request) {
  spec ids = taken(request, due_ids(queue))
  claim ids.is_empty() or any queued in queue { queued.option.id == ids[0] }
  claim every i, queued in queue {
    if queued.patience_left == 0 and can_send(request, [queued.option.id]) {
      not ids.is_empty() and any j in 0..=i { queue[j].option.id == ids[0] }
    }
  }

  if not queue.is_empty() { first_due_is_taken(queue[..queue.size - 1], request) }
}
