// Finds what options depend on, and leaves the rest out of a request. A request of any size can
// then be checked, and asked whether an option could go.

part proofs/needs

import ./candidates { check_ids, dependencies_join }
import ./due {
  needed_is_sent, obstacle, problems_leave_no_header, requiring, requiring_keeps_headers,
  requiring_keeps_problems,
}
import ./fitting { find_plan }
import ./plan { Field, are_apart }
import ./problem { Problem, max_options }
import ./request { Id, Option, Request, enough_states, has_unique_ids }
import ./rules {
  Chain, Header, can_send, count_with_dependencies, depends, field_value, has_id, has_ids,
  has_legal_header, has_problem, is_depended_on, is_legal, is_needed, is_offered,
  is_true_failure_within, value_of, with_required,
}

// Fails if the options share an id or make a cycle.
pub fn check_links(options: [Option]) fails Problem {
  claim if succeeds { are_sound(options) }
  claim if fails problem {
    problem is :duplicate_id(_) | :dependency_cycle(_) and has_problem(options, problem)
  }

  check_ids(options)
  for done, option in options {
    invariant every i in 0..done { not depends(options, options[i].id, options[i].id) }

    proof depends_through_first(options, option, option.id)
    if with_dependencies(options, option.depends_on).has(option.id) {
      fail :dependency_cycle(option.id)
    }
  }

  prove every id: Id {
    if depends(options, id, id) { is_offered(options, id) }
  }
}

// Fails unless some header is legal. The best one needn't be easy to find.
pub fn check_required(request: Request) fails Problem {
  proved require are_sound(request.options)
  claim if succeeds { can_send(request, []) }
  claim if fails problem {
    is_true_failure_within(request, most_needed(request.options, []), problem)
  }

  found = blocker(request, []) catch limit {
    // This search tries other orders first, so now and then it needs fewer states.
    _ = find_plan(request, :best_header) catch _ { fail limit }
    return
  }

  if found is some(problem) { fail problem }
}

// Does what `obstacle` does, but only reaches a limit if the options that would be needed do.
pub fn blocker(request: Request, ids: [Id]) -> Problem? fails Problem {
  proved require are_sound(request.options), every id in ids { is_offered(request.options, id) }
  claim if succeeds { (result is none) == can_send(request, ids) }
  claim if succeeds and result is some(problem) {
    problem == :no_room or has_problem(with_required(request.options, ids), problem)
  }

  claim if fails problem {
    problem is :too_many_options(_) | :too_many_states(_)
      and is_true_failure_within(request, most_needed(request.options, ids), problem)
  }

  obstacle(request, ids) catch _ {
    stricter = requiring(request, ids)
    proof requiring_keeps_headers(request, stricter, ids)
    proof requiring_keeps_problems(request, stricter, ids)
    proof requiring_needs_few(request.options, stricter.options, ids)
    needed_obstacle(stricter)
  }
}

// Looks only at the required options, and what they depend on.
fn needed_obstacle(request: Request) -> Problem? fails Problem {
  proved require are_sound(request.options)
  claim if succeeds { (result is none) == can_send(request, []) }
  claim if succeeds and result is some(problem) {
    problem == :no_room or has_problem(request.options, problem)
  }

  claim if fails problem {
    problem is :too_many_options(_) | :too_many_states(_)
      and is_true_failure_within(request, most_needed(request.options, []), problem)
  }

  required = request.options.filter(option => option.is_required).map(option => option.id)
  needed = narrowed(request, required)
  proof narrowed_is_part(request, needed, required)
  proof part_keeps_headers(request, needed, [])
  proof part_keeps_problems(request, needed)
  proof only_needed_are_left(request, needed, required)
  prove with_required(needed.options, []) == needed.options
  if needed.options.size > max_options and evident_obstacle(needed) is some(problem) {
    return problem
  }

  obstacle(needed, [])
}

// Returns a reason why no header is legal, if one shows without a search. Every option is needed.
fn evident_obstacle(request: Request) -> Problem? {
  proved require has_unique_ids(request.options)
  proved require every option in request.options { is_needed(request.options, option.id) }
  claim if result is some(problem) {
    not can_send(request, []) and (problem == :no_room or has_problem(request.options, problem))
  }

  proof problems_leave_no_header(request)
  (options, format) = (request.options, request.format)
  ids = options.map(option => option.id)
  for option in options {
    if option.depends_on.first_where(id => not ids.has(id)) is some(missing) {
      return :missing_dependency(option.id, missing)
    }

    if option.entries_offered() < option.fewest_entries() { return :too_few_entries(option.id) }
    if option.excludes.first_where(id => id != option.id and ids.has(id)) is some(other) {
      return :conflict(option.id, other)
    }
  }

  var room_left: Int = format.room
  for done, option in options {
    // This ignores filler, so there's never more room than this.
    invariant room_left == format.room - options[..done].sum(each => least_size(each))

    size = option.size_with(option.fewest_entries())
    proof needed_options_fit(request, done)
    if size > min(room_left, format.max_option_size) { return :no_room }
    room_left -= size
  }

  none
}

// Returns the request with only these options, and all that they depend on.
pub fn narrowed(request: Request, ids: [Id]) -> Request {
  proved require has_unique_ids(request.options)
  claim result == narrowed_to(request, ids)

  found = with_dependencies(request.options, ids)
  options = request.options.filter(option => found.has(option.id))
  Request { format: request.format, options, max_states: request.max_states }
}

fn with_dependencies(options: [Option], ids: [Id]) -> Set<Id> {
  proved require has_unique_ids(options)
  claim every id: Id { result.has(id) == is_reached(options, ids, id) }

  proof reach_goes_on(options, ids)
  var found = Set<Id>(), left = copy ids
  while left.pop() is some(id) {
    invariant every each: Id {
      if found.has(each) { is_reached(options, ids, each) }
    }

    invariant every each in left { is_reached(options, ids, each) }
    invariant every each in ids { found.has(each) or left.has(each) }
    invariant every option in options {
      every each in option.depends_on {
        if found.has(option.id) { found.has(each) or left.has(each) }
      }
    }

    if found.add(id) and options.first_where(option => option.id == id) is some(option) {
      left.extend(option.depends_on)
    }
  }

  proof closed_has_all(options, id => found.has(id))
  found
}
