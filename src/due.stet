// Finds which options could be required, besides those that a request requires already, and plans
// with them.

import ../headerfit { fit }
import ./candidates { prepare }
import ./plan { Plan }
import ./problem { Problem }
import ./request { Id, Option, Request }
import ./search { find_choices }

// Takes each due option in turn, if some legal header has it and those already taken. Returns the
// best header that has them all.
pub fn fit_with_due(request: Request, due: [Id]) -> Plan fails Problem {
  var taken = List<Id>()
  for id in due {
    if obstacle(request, taken + [id]) is none { taken.push(id) }
  }

  fit(requiring(request, taken))
}

// Returns the problem that requiring these options would give, or none if some legal header has
// them. It fails for a problem that has nothing to do with what's required.
pub fn obstacle(request: Request, ids: [Id]) -> Problem? fails Problem {
  check_has_header(requiring(request, ids)) catch problem {
    match problem {
      :missing_dependency(_, _) | :too_few_entries(_) | :conflict(_, _) | :no_room => return problem
      :too_many_options(_) | :duplicate_id(_) | :dependency_cycle(_) | :too_many_states(_) =>
        fail problem
    }
  }

  none
}

fn check_has_header(request: Request) fails Problem {
  _ = find_choices(prepare(request), request.format, request.max_states, :any_header)
}

fn requiring(request: Request, ids: [Id]) -> Request {
  options = request.options.map(option => Option {
    ..option,
    is_required: option.is_required or ids.has(option.id),
  })

  Request { format: request.format, options, max_states: request.max_states }
}
