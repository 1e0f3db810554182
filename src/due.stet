// Finds which options could be required, besides those that a request requires already, and plans
// with them.

part proofs/due

import ./fitting { find_plan }
import ./plan { Field, Plan }
import ./problem { Problem }
import ./request { Id, Option, Request, has_unique_ids }
import ./rules {
  Chain, Header, can_send, depends, field_value, has_id, has_ids, has_legal_header, has_problem,
  is_best_with, is_legal, is_needed, is_offered, is_true_failure, value_of, with_required,
}
import ./translation { dependency_comes_first }

// Takes each due option in turn, if some legal header has it and those already taken. Returns the
// best header that has them all.
pub fn fit_with_due(request: Request, due: [Id]) -> Plan fails Problem {
  proved require every id in due { is_offered(request.options, id) }
  claim if succeeds {
    is_best_with(request, rules.taken(request, due), result.fields, result.size)
  }

  claim if succeeds {
    has_unique_ids(request.options)
      and request.options.size <= 64
      and not result.is_from_short_list
      and result.format == request.format
      and result.total_value == value_of(result.fields, request.options)
  }

  // This is about the request as it was given, so being due is never the reason.
  claim if fails problem { is_true_failure(request, problem) }

  var taken = List<Id>()
  for done, id in due {
    invariant if has_unique_ids(request.options) { taken == rules.taken(request, due[..done]) }
    invariant taken.is_empty() or has_unique_ids(request.options) and can_send(request, taken)

    taken.push(id)
    if obstacle(request, taken) is not none { _ = taken.pop() }
  }

  stricter = requiring(request, taken)
  proof requiring_keeps_headers(request, stricter, taken)
  proof requiring_keeps_problems(request, stricter, taken)
  proof problems_leave_no_header(stricter)
  find_plan(stricter, :best_header)
}

// Returns the problem that requiring these options would give, or none if some legal header has
// them. It fails for a problem that has nothing to do with what's required.
pub fn obstacle(request: Request, ids: [Id]) -> Problem? fails Problem {
  proved require every id in ids { is_offered(request.options, id) }
  claim if succeeds and result is none {
    has_unique_ids(request.options) and can_send(request, ids)
  }

  claim if succeeds and result is some(problem) {
    (problem == :no_room or has_problem(with_required(request.options, ids), problem))
      and if has_unique_ids(request.options) { not can_send(request, ids) }
  }

  claim if fails problem { is_true_failure(request, problem) }

  stricter = requiring(request, ids)
  proof requiring_keeps_headers(request, stricter, ids)
  proof requiring_keeps_problems(request, stricter, ids)
  proof problems_leave_no_header(stricter)
  _ = find_plan(stricter, :any_header) catch problem {
    if is_about_required(problem) { return problem }
    fail problem
  }

  none
}

table is_about_required(problem: Problem) -> Bool {
  :missing_dependency(_, _) or :too_few_entries(_) or :conflict(_, _) or :no_room => true
  :too_many_options(_) or :duplicate_id(_) or :dependency_cycle(_) => false
  :too_many_states(_) => false
}

pub fn requiring(request: Request, ids: [Id]) -> Request {
  claim is_stricter(result, request, ids)

  options = request.options.map(option => Option {
    ..option,
    is_required: option.is_required or ids.has(option.id),
  })

  Request { format: request.format, options, max_states: request.max_states }
}
