// Finds what keeps some options out of every legal header, which is their obstacle.
//
// `find_obstacle` takes a request of any size, and has three ways to answer. It searches among all
// the options, then among only those that are needed, and if even those are too many, it looks for
// a problem that shows without a search.

part proofs/obstacle

import ./fitting { find_plan }
import ./needs {
  are_sound, most_needed, narrowed, narrowed_is_part, only_needed_are_left, part_keeps_headers,
  part_keeps_problems,
}
import ./plan { Field, are_apart }
import ./problem { Problem, max_options }
import ./request { Id, Option, Request, has_unique_ids }
import ./requiring {
  is_about_required, needed_is_sent, problems_leave_no_header, requiring, requiring_keeps_headers,
  requiring_keeps_problems,
}
import ./rules {
  Header, can_send, has_id, has_problem, is_depended_on, is_legal, is_needed, is_offered,
  is_true_failure, is_true_failure_within, with_required,
}

// Returns the problem that requiring these options would give, or none if some legal header has
// them. It only fails at a limit, and only if the options that would be needed reach it.
pub fn find_obstacle(request: Request, ids: [Id]) -> Problem? fails Problem {
  proved require are_sound(request.options), every id in ids { is_offered(request.options, id) }
  claim if succeeds { (result is none) == can_send(request, ids) }
  claim if succeeds and result is some(problem) {
    problem == :no_room or has_problem(with_required(request.options, ids), problem)
  }

  claim if fails problem {
    problem is :too_many_options(_) | :too_many_states(_)
      and is_true_failure_within(request, most_needed(request.options, ids), problem)
  }

  // Each try can succeed where the other reaches a limit. The second has fewer options, and so can
  // take a request of over 64. But leaving some out can make twins of others, which changes the
  // orders that its quick pass tries, so now and then the first needs fewer states.
  obstacle_among_all(request, ids) catch :too_many_options(_) | :too_many_states(_) {
    stricter = requiring(request, ids)
    proof requiring_keeps_headers(request, stricter, ids)
    proof requiring_keeps_problems(request, stricter, ids)
    proof requiring_needs_few(request.options, stricter.options, ids)
    obstacle_among_needed(stricter)
  }
}

// Fails with the obstacle to the options that the request itself requires, if there is one.
pub fn check_no_obstacle(request: Request) fails Problem {
  proved require are_sound(request.options)
  claim if succeeds { can_send(request, []) }
  claim if fails problem {
    is_true_failure_within(request, most_needed(request.options, []), problem)
  }

  found = find_obstacle(request, []) catch limit {
    // This search tries other orders first, so now and then it needs fewer states.
    _ = find_plan(request, :best_header) catch _ { fail limit }
    return
  }

  if found is some(problem) { fail problem }
}

// Makes one search of the request as it is. So it fails if that has too many options, a shared id
// or a cycle, or if the search gives up.
pub fn obstacle_among_all(request: Request, ids: [Id]) -> Problem? fails Problem {
  proved require every id in ids { is_offered(request.options, id) }
  claim if succeeds and result is none {
    has_unique_ids(request.options) and can_send(request, ids)
  }

  claim if succeeds and result is some(problem) {
    (problem == :no_room or has_problem(with_required(request.options, ids), problem))
      and if has_unique_ids(request.options) { not can_send(request, ids) }
  }

  claim if fails problem { is_true_failure(request, problem) }

  stricter = requiring(request, ids)
  proof requiring_keeps_headers(request, stricter, ids)
  proof requiring_keeps_problems(request, stricter, ids)
  proof problems_leave_no_header(stricter)
  _ = find_plan(stricter, :any_header) catch problem {
    if is_about_required(problem) { return problem }
    fail problem
  }

  none
}

// Searches only the required options, and what they depend on.
fn obstacle_among_needed(request: Request) -> Problem? fails Problem {
  proved require are_sound(request.options)
  claim if succeeds { (result is none) == can_send(request, []) }
  claim if succeeds and result is some(problem) {
    problem == :no_room or has_problem(request.options, problem)
  }

  claim if fails problem {
    problem is :too_many_options(_) | :too_many_states(_)
      and is_true_failure_within(request, most_needed(request.options, []), problem)
  }

  required = request.options.filter(option => option.is_required).map(option => option.id)
  needed = narrowed(request, required)
  proof narrowed_is_part(request, needed, required)
  proof part_keeps_headers(request, needed, [])
  proof part_keeps_problems(request, needed)
  proof only_needed_are_left(request, needed, required)
  prove with_required(needed.options, []) == needed.options
  if needed.options.size > max_options and obstacle_without_search(needed) is some(problem) {
    return problem
  }

  obstacle_among_all(needed, [])
}

// Every option here is needed. This ignores filler, so returning none doesn't mean that they fit.
fn obstacle_without_search(request: Request) -> Problem? {
  proved require has_unique_ids(request.options)
  proved require every option in request.options { is_needed(request.options, option.id) }
  claim if result is some(problem) {
    not can_send(request, []) and (problem == :no_room or has_problem(request.options, problem))
  }

  proof problems_leave_no_header(request)
  (options, format) = (request.options, request.format)
  ids = options.map(option => option.id)
  for option in options {
    if option.depends_on.first_where(id => not ids.has(id)) is some(missing) {
      return :missing_dependency(option.id, missing)
    }

    if option.entries_offered() < option.fewest_entries() { return :too_few_entries(option.id) }
    if option.excludes.first_where(id => id != option.id and ids.has(id)) is some(other) {
      return :conflict(option.id, other)
    }
  }

  var room_left: Int = format.room
  for done, option in options {
    // This ignores filler, so there's never more room than this.
    invariant room_left == format.room - options[..done].sum(each => least_size(each))

    size = option.size_with(option.fewest_entries())
    proof needed_options_fit(request, done)
    if size > min(room_left, format.max_option_size) { return :no_room }
    room_left -= size
  }

  none
}
