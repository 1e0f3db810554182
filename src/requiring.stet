// Makes more of a request's options required, so that a search shows whether they can go.

part proofs/requiring

import ./plan { Field }
import ./problem { Problem }
import ./request { Id, Option, Request, has_unique_ids }
import ./rules {
  Header, can_send, depends, field_value, has_id, has_ids, has_problem, is_legal, is_needed,
  is_offered, value_of, with_required,
}
import ./translation { dependency_comes_first }

pub fn requiring(request: Request, ids: [Id]) -> Request {
  claim is_stricter(result, request, ids)

  options = request.options.map(option => Option {
    ..option,
    is_required: option.is_required or ids.has(option.id),
  })

  Request { format: request.format, options, max_states: request.max_states }
}

// Whether requiring more options could cause this problem.
pub table is_about_required(problem: Problem) -> Bool {
  :missing_dependency(_, _) or :too_few_entries(_) or :conflict(_, _) or :no_room => true
  :too_many_options(_) or :duplicate_id(_) or :dependency_cycle(_) => false
  :too_many_states(_) => false
}
