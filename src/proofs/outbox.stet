// What an outbox's claims mean, and why its packets keep them.

part of outbox

spec fn are_different(queue: [Queued]) -> Bool {
  every i in 0..queue.size {
    every j in 0..i { queue[j].option.id != queue[i].option.id }
  }
}

spec fn are_in_order(queue: [Queued]) -> Bool {
  every i in 0..queue.size {
    every j in 0..i { queue[j].put_at <= queue[i].put_at }
  }
}

spec fn Outbox.held(self) -> [Option] { @queue.map(queued => queued.option) + @repeat_options }

spec fn Outbox.is_waiting(self, id: Id) -> Bool {
  any queued in @queue { queued.option.id == id }
}

// Whether `offered` is the request, followed by what's left of each waiting option and by the
// repeats. Entries that couldn't fit are left out.
spec fn Outbox.is_added(self, request: Request, offered: Request) -> Bool {
  own = request.options.size
  offered.format == request.format
    and offered.max_states == request.max_states
    and offered.options.size == own + @queue.size + @repeat_options.size
    and (every i, option in request.options {
      is_trimmed(offered.options[i], option, option.entry_values(), offered.format)
    })
    and (every i, queued in @queue {
      option = queued.untrimmed_offer()
      is_trimmed(offered.options[own + i], option, option.entry_values(), offered.format)
    })
    and offered.options[own + @queue.size..] == @repeat_options
}

spec fn has_few_entries(request: Request) -> Bool {
  bytes = min(request.format.room, request.format.max_option_size)
  every option in request.options {
    if option.entries is some(entries) and entries.values.size > 1 {
      option.size + (entries.values.size - 1) * entries.size <= bytes
    }
  }
}

spec fn are_ids_at(ids: [Id], queue: [Queued], positions: [Size]) -> Bool {
  ids.size == positions.size
    and every i, at in positions { at < queue.size and ids[i] == queue[at].option.id }
}

spec fn is_right_for(outcome: Outcome, offer: Offer) -> Bool {
  match outcome {
    :planned(plan) => offer.is_answered_by(plan)
    :failed(problem) => offer.may_fail_with(problem)
  }
}

proof fn marks_change_nothing(request: Request, fields: [Field], marked: [Field], size: Int) {
  require have_same_places(marked, fields), is_legal(request, fields, size)
  claim is_legal(request, marked, size)
  claim rules.standing(request, marked, size) == rules.standing(request, fields, size)
  claim every id: Id { has_id(marked, id) == has_id(fields, id) }
}

proof fn marks_keep_answer(offer: Offer, best: Plan, marked: Plan) {
  require offer.is_answered_by(best), have_same_places(marked.fields, best.fields)
  require marked.format == best.format, marked.size == best.size
  require marked.total_value == best.total_value,
    marked.is_from_short_list == best.is_from_short_list
  claim offer.is_answered_by(marked)

  marks_change_nothing(offer.request, best.fields, marked.fields, best.size)
  if best.is_from_short_list {
    marks_change_nothing(offer.short_request(), best.fields, marked.fields, best.size)
  }
}

proof fn fields_continue(
  outbox: Outbox,
  request: Request,
  offered: Request,
  fields: [Field],
  size: Int,
) {
  require outbox.is_added(request, offered), has_unique_ids(offered.options)
  require is_legal(offered, fields, size)
  claim every queued in outbox.queue { not is_offered(outbox.repeat_options, queued.option.id) }
  claim every i, queued in outbox.queue {
    every field in fields {
      left = queued.entries_left()
      if field.id == queued.option.id { min(left, 1) <= field.entry_count <= left }
    }
  } by {
    prove rules.may_carry(offered.options[request.options.size + i], field.entry_count)
  }
}

// If a packet has each due option that can go or one whose turn is earlier, then it has something
// that was there before that option was passed over.
proof fn turns_are_fair(
  outbox: Outbox,
  order: [Size],
  due: [Id],
  request: Request,
  fields: [Field],
) {
  spec queue = outbox.queue

  require are_turns(order, queue, 0), are_ids_at(due, queue, order)
  require has_first_due(request, due, fields)

  claim every i, queued in queue {
    if queued.patience_left == 0
        and can_send(request, [queued.option.id])
        and queued.waiting_since() == queued.put_at {
      any j in 0..=i { has_id(fields, queue[j].option.id) }
    }
  }

  claim every queued in queue {
    if queued.passed_over_at is some(time) and can_send(request, [queued.option.id]) {
      any sent in queue {
        has_id(fields, sent.option.id) and sent.waiting_since() <= time
      }
    }
  }
}

// An option that becomes a repeat stops waiting, so a packet never makes an outbox larger.
proof fn none_is_held_twice(queue: [Queued], fields: [Field], now: Time) {
  claim queue.filter_map(queued => queued.repeat_after(fields)).size
      + queue.filter_map(queued => queued.after(fields, now)).size
    <= queue.size

  if not queue.is_empty() { none_is_held_twice(queue[..queue.size - 1], fields, now) }
}
