// Plans a header that has the due options that can go.

import ./fitting { find_plan }
import ./obstacle { obstacle_among_all }
import ./plan { Plan }
import ./problem { Problem }
import ./request { Id, Request, has_unique_ids }
import ./requiring {
  problems_leave_no_header, requiring, requiring_keeps_headers, requiring_keeps_problems,
}
import ./rules { can_send, is_best_with, is_offered, is_true_failure, value_of }

// Takes each due option in turn, if some legal header has it and those already taken. Returns the
// best header that has them all.
pub fn fit_with_due(request: Request, due: [Id]) -> Plan fails Problem {
  proved require every id in due { is_offered(request.options, id) }
  claim if succeeds {
    is_best_with(request, rules.taken(request, due), result.fields, result.size)
  }

  claim if succeeds {
    has_unique_ids(request.options)
      and request.options.size <= 64
      and not result.is_from_short_list
      and result.format == request.format
      and result.total_value == value_of(result.fields, request.options)
  }

  // This is about the request as it was given, so being due is never the reason.
  claim if fails problem { is_true_failure(request, problem) }

  var taken = List<Id>()
  for done, id in due {
    invariant if has_unique_ids(request.options) { taken == rules.taken(request, due[..done]) }
    invariant taken.is_empty() or has_unique_ids(request.options) and can_send(request, taken)

    taken.push(id)
    if obstacle_among_all(request, taken) is not none { _ = taken.pop() }
  }

  stricter = requiring(request, taken)
  proof requiring_keeps_headers(request, stricter, taken)
  proof requiring_keeps_problems(request, stricter, taken)
  proof problems_leave_no_header(stricter)
  find_plan(stricter, :best_header)
}
