// Finds what options depend on, and leaves the rest out of a request. Unlike a search, this takes
// any number of options.

part proofs/needs

import ./candidates { check_ids, dependencies_join }
import ./plan { Field, are_apart }
import ./problem { Problem }
import ./request { Id, Option, Request, enough_states, has_unique_ids }
import ./rules {
  Chain, Header, can_send, count_with_dependencies, depends, depends_directly, field_value, has_id,
  has_ids, has_legal_header, has_problem, is_depended_on, is_legal, is_needed, is_offered,
  is_true_failure_within, value_of,
}

// Fails if the options share an id or make a cycle.
pub fn check_links(options: [Option]) fails Problem {
  claim if succeeds { are_sound(options) }
  claim if fails problem {
    problem is :duplicate_id(_) | :dependency_cycle(_) and has_problem(options, problem)
  }

  check_ids(options)
  for done, option in options {
    invariant every i in 0..done { not depends(options, options[i].id, options[i].id) }

    proof depends_through_first(options, option, option.id)
    if with_dependencies_in(options, option.depends_on).has(option.id) {
      fail :dependency_cycle(option.id)
    }
  }

  prove every id: Id {
    if depends(options, id, id) { is_offered(options, id) }
  }
}

// Returns the request with only these options, and all that they depend on.
pub fn narrowed(request: Request, ids: [Id]) -> Request {
  proved require has_unique_ids(request.options)
  claim result == narrowed_to(request, ids)

  found = with_dependencies_in(request.options, ids)
  options = request.options.filter(option => found.has(option.id))
  Request { format: request.format, options, max_states: request.max_states }
}

fn with_dependencies_in(options: [Option], ids: [Id]) -> Set<Id> {
  proved require has_unique_ids(options)
  claim every id: Id { result.has(id) == is_reached(options, ids, id) }

  with_dependencies(ids, proof_only(options), id => dependencies_of(options, id))
}

// Returns what the option with this id depends on directly, which is nothing if it isn't here.
pub fn dependencies_of(options: [Option], id: Id) -> [Id] {
  if options.first_where(option => option.id == id) is some(option) {
    option.depends_on
  } else {
    []
  }
}

// Returns these ids, with all that they depend on. It reads the options only through `look_up`, so
// that an outbox needn't copy its own into one list.
pub fn with_dependencies(
  take left: List<Id>,
  options: ProofOnly<List<Option>>,
  look_up: pure fn(Id) -> [Id],
) -> Set<Id> {
  spec ids = old left
  proved require every id: Id {
    every other: Id {
      look_up(id).has(other) == depends_directly(options, id, other)
    }
  }

  claim every id: Id { result.has(id) == is_reached(options, ids, id) }

  proof reach_goes_on(options, ids)
  var found = Set<Id>()
  while left.pop() is some(id) {
    invariant every each: Id {
      if found.has(each) { is_reached(options, ids, each) }
    }

    invariant every each in left { is_reached(options, ids, each) }
    invariant every each in ids { found.has(each) or left.has(each) }
    invariant every option in options {
      every each in option.depends_on {
        if found.has(option.id) { found.has(each) or left.has(each) }
      }
    }

    if found.add(id) { left.extend(look_up(id)) }
  }

  proof closed_has_all(options, id => found.has(id))
  found
}
