// What a right answer to an offer is, and why a short list gives one.

part of offer

pub spec fn Offer.is_well_formed(self) -> Bool {
  @own_count <= @request.options.size
    and (every i, option in @request.options { i < @own_count or not option.is_required })
    and every id in @due + @not_due { is_offered(@request.options, id) }
}

// The first eight waiting options that aren't blocked.
pub spec fn Offer.first_eight(self) -> [Id] {
  (@due + @not_due).filter(id => can_send(@request, [id])).first_items(8)
}

pub spec fn Offer.short_request(self) -> Request {
  own = @request.options.first_items(@own_count).map(option => option.id)
  narrowed_to(@request, own + @first_eight())
}

// Whether a plan is legal, and is the best of those from all the options or from the short list.
pub spec fn Offer.is_answered_by(self, plan: Plan) -> Bool {
  (options, short) = (@request.options, @short_request())
  has_unique_ids(options)
    and plan.format == @request.format
    and is_legal(@request, plan.fields, plan.size)
    and plan.total_value == value_of(plan.fields, options)
    and has_first_due(@request, @due, plan.fields)
    and if plan.is_from_short_list {
      due = @due.filter(id => is_offered(short.options, id))
      is_best_with(short, taken(short, due), plan.fields, plan.size)
        and (options.size > 64
          or @request.max_states < enough_states(options.size, @request.format.room))
    } else {
      is_best_with(@request, taken(@request, @due), plan.fields, plan.size)
    }
}

// Whether a header has each due option that isn't blocked, or one whose turn is earlier.
pub spec fn has_first_due(request: Request, due: [Id], fields: [Field]) -> Bool {
  every i, id in due {
    if can_send(request, [id]) {
      any j in 0..=i { has_id(fields, due[j]) }
    }
  }
}

// However many options wait, only eight count toward a limit, besides those that something depends
// on.
spec fn Offer.most_searched(self) -> Int {
  count_with_dependencies(@request.options, @own_count) + 8
}

pub spec fn Offer.may_fail_with(self, problem: Problem) -> Bool {
  is_true_failure_within(@request, @most_searched(), problem)
}

// No option is taken until a due one can go, so the first of those is.
proof fn first_due_is_taken(due: [Id], request: Request) {
  spec ids = taken(request, due)
  claim ids.is_empty() or due.has(ids[0])
  claim every i, id in due {
    if can_send(request, [id]) {
      not ids.is_empty() and any j in 0..=i { due[j] == ids[0] }
    }
  }

  if not due.is_empty() { first_due_is_taken(due[..due.size - 1], request) }
}

proof fn short_list_is_small(offer: Offer, short: Request) {
  spec request = offer.request

  require offer.is_well_formed(), are_sound(request.options), short == offer.short_request()

  claim is_part(short, request), short.options.size <= offer.most_searched()
  claim every id in offer.first_eight() { is_offered(short.options, id) }
  claim every problem: Problem {
    if is_true_failure(short, problem) { offer.may_fail_with(problem) }
  }

  claim every problem: Problem {
    if short.options.size == request.options.size and is_true_failure(request, problem) {
      offer.may_fail_with(problem)
    }
  }

  options = request.options
  ids = options.first_items(offer.own_count).map(option => option.id) + offer.first_eight()
  narrowed_is_part(request, short, ids)
  few_are_counted(
    options,
    offer.own_count,
    offer.first_eight(),
    option => is_reached(options, ids, option.id),
  )
  part_keeps_headers(request, short, [])
  part_keeps_problems(request, short)
  fewer_need_fewer_states(
    short.options.size,
    min(offer.most_searched(), options.size),
    request.format.room,
  )
}

// The first due option that isn't blocked is on the short list, and is the first there that can go.
proof fn short_list_has_first_due(
  offer: Offer,
  short: Request,
  due: [Id],
  fields: [Field],
  size: Int,
) {
  spec request = offer.request

  require is_part(short, request), every id in offer.first_eight() { is_offered(short.options, id) }
  require due == offer.due.filter(id => is_offered(short.options, id))
  require is_best_with(short, taken(short, due), fields, size)

  claim has_first_due(request, offer.due, fields)

  if offer.due.find_where(id => can_send(request, [id])) is some(at) {
    first = offer.due[at]
    prove offer.due.filter(id => can_send(request, [id])).first() == first
    prove offer.first_eight().first() == first
    prove every id in due { can_send(short, [id]) == can_send(request, [id]) } by {
      part_keeps_headers(request, short, [id])
    }

    earlier = offer.due[..at].filter(id => is_offered(short.options, id))
    prove due == earlier + [first] + offer.due[at + 1..].filter(id => is_offered(short.options, id))
    first_due_is_taken(due, short)
    prove any j in 0..=earlier.size { has_id(fields, due[j]) }
    prove has_legal_header(short, Header { fields, size })
    prove every id in earlier { not can_send(short, [id]) and not has_id(fields, id) }
  }
}
