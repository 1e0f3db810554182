// Finds what options depend on, and leaves the rest out of a request. Unlike a search, this takes
// any number of options.

part proofs/needs

import ./candidates { check_ids, dependencies_join }
import ./plan { Field, are_apart }
import ./problem { Problem }
import ./request { Id, Option, Request, enough_states, has_unique_ids }
import ./rules {
  Chain, Header, can_send, count_with_dependencies, depends, field_value, has_id, has_ids,
  has_legal_header, has_problem, is_depended_on, is_legal, is_needed, is_offered,
  is_true_failure_within, value_of,
}

// Fails if the options share an id or make a cycle.
pub fn check_links(options: [Option]) fails Problem {
  claim if succeeds { are_sound(options) }
  claim if fails problem {
    problem is :duplicate_id(_) | :dependency_cycle(_) and has_problem(options, problem)
  }

  check_ids(options)
  for done, option in options {
    invariant every i in 0..done { not depends(options, options[i].id, options[i].id) }

    proof depends_through_first(options, option, option.id)
    if with_dependencies(options, option.depends_on).has(option.id) {
      fail :dependency_cycle(option.id)
    }
  }

  prove every id: Id {
    if depends(options, id, id) { is_offered(options, id) }
  }
}

// Returns the request with only these options, and all that they depend on.
pub fn narrowed(request: Request, ids: [Id]) -> Request {
  proved require has_unique_ids(request.options)
  claim result == narrowed_to(request, ids)

  found = with_dependencies(request.options, ids)
  options = request.options.filter(option => found.has(option.id))
  Request { format: request.format, options, max_states: request.max_states }
}

fn with_dependencies(options: [Option], ids: [Id]) -> Set<Id> {
  proved require has_unique_ids(options)
  claim every id: Id { result.has(id) == is_reached(options, ids, id) }

  proof reach_goes_on(options, ids)
  var found = Set<Id>(), left = copy ids
  while left.pop() is some(id) {
    invariant every each: Id {
      if found.has(each) { is_reached(options, ids, each) }
    }

    invariant every each in left { is_reached(options, ids, each) }
    invariant every each in ids { found.has(each) or left.has(each) }
    invariant every option in options {
      every each in option.depends_on {
        if found.has(option.id) { found.has(each) or left.has(each) }
      }
    }

    if found.add(id) and options.first_where(option => option.id == id) is some(option) {
      left.extend(option.depends_on)
    }
  }

  proof closed_has_all(options, id => found.has(id))
  found
}
