// Takes a request through all the stages: it checks the options, searches, and lays out the header.

import ./candidates { prepare }
import ./layout { lay_out }
import ./plan { Plan }
import ./problem { Problem }
import ./request { Request, has_unique_ids }
import ./rules { can_send, is_best_with, is_legal, is_true_failure }
import ./search { Goal, find_choices }
import ./translation { every_header_has_choices, layout_is_legal }

// Returns the best header, or any legal one if that's the goal.
pub fn find_plan(request: Request, goal: Goal) -> Plan fails Problem {
  claim if succeeds { has_unique_ids(request.options) and can_send(request, []) }
  claim if succeeds { is_legal(request, result.fields, result.size) }
  claim if succeeds and goal == :best_header {
    is_best_with(request, [], result.fields, result.size)
  }

  claim if fails problem { is_true_failure(request, problem) }

  candidates = prepare(request)
  spec offered = candidates
  proof every_header_has_choices(offered, request)
  choices = find_choices(candidates, request.format, request.max_states, goal)
  plan = lay_out(request, choices)
  proof layout_is_legal(offered, request, choices, plan.fields, plan.size)
  plan
}
