// What a right answer to an offer is, and why a short list gives one.

part of offer

pub spec fn Offer.is_well_formed(self) -> Bool {
  @own_count <= @request.options.size
    and (every i, option in @request.options { i < @own_count or not option.is_required })
    and every id in @due + @not_due { is_offered(@request.options, id) }
}

// The first eight waiting options that aren't blocked.
pub spec fn Offer.first_eight(self) -> [Id] {
  (@due + @not_due).filter(id => can_send(@request, [id])).first_items(8)
}

pub spec fn Offer.short_request(self) -> Request {
  own = @request.options.first_items(@own_count).map(option => option.id)
  narrowed_to(@request, own + @first_eight())
}

// Whether a plan is legal, and is the best of those from all the options or from the short list.
pub spec fn Offer.is_answered_by(self, plan: Plan) -> Bool {
  (options, short) = (@request.options, @short_request())
  has_unique_ids(options)
    and plan.format == @request.format
    and is_legal(@request, plan.fields, plan.size)
    and plan.total_value == value_of(plan.fields, options)
    and has_first_due(@request, @due, plan.fields)
    and if plan.is_from_short_list {
      due = @due.filter(id => is_offered(short.options, id))
      is_best_with(short, taken(short, due), plan.fields, plan.size)
        and (options.size > 64
          or @request.max_states < enough_states(options.size, @request.format.room))
    } else {
      is_best_with(@request, taken(@request, @due), plan.fields, plan.size)
    }
}

// Whether a header has each due option that isn't blocked, or one whose turn is earlier.
pub spec fn has_first_due(request: Request, due: [Id], fields: [Field]) -> Bool {
  every i, id in due {
    if can_send(request, [id]) {
      any j in 0..=i { has_id(fields, due[j]) }
    }
  }
}

// However many options wait, only eight count toward a limit, besides those that something depends
// on.
pub spec fn Offer.may_fail_with(self, problem: Problem) -> Bool {
  count = count_with_dependencies(@request.options, @own_count) + 8
  is_true_failure_within(@request, count, problem)
}

// No option is taken until a due one can go, so the first of those is.
proof fn first_due_is_taken(due: [Id], request: Request) {
  spec ids = taken(request, due)
  claim ids.is_empty() or due.has(ids[0])
  claim every i, id in due {
    if can_send(request, [id]) {
      not ids.is_empty() and any j in 0..=i { due[j] == ids[0] }
    }
  }

  if not due.is_empty() { first_due_is_taken(due[..due.size - 1], request) }
}
