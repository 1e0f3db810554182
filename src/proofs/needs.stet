// How a request compares with one that has only some of its options.

part of needs

pub spec fn are_sound(options: [Option]) -> Bool {
  has_unique_ids(options) and every id: Id { not depends(options, id, id) }
}

// Whether an id is one of these, or one of these depends on it.
pub spec fn is_reached(options: [Option], ids: [Id], id: Id) -> Bool {
  ids.has(id) or any first in ids { depends(options, first, id) }
}

pub spec fn narrowed_to(request: Request, ids: [Id]) -> Request {
  options = request.options.filter(option => is_reached(request.options, ids, option.id))
  Request { ..request, options }
}

// No more options than this are needed, if these are required too.
pub spec fn most_needed(options: [Option], ids: [Id]) -> Int {
  options.count(option => {
    option.is_required or ids.has(option.id) or is_depended_on(options, option.id)
  })
}

// Whether a request has some of another's options, including the required ones, and all of them
// that those depend on.
pub spec fn is_part(part: Request, request: Request) -> Bool {
  part.format == request.format
    and part.max_states == request.max_states
    and part.options.size <= request.options.size
    and has_unique_ids(request.options)
    and has_unique_ids(part.options)
    and (every option in part.options { request.options.has(option) })
    and (every option in request.options {
      if option.is_required { part.options.has(option) }
    })
    and every option in part.options {
      every id in option.depends_on {
        if is_offered(request.options, id) { is_offered(part.options, id) }
      }
    }
}

proof fn one_link_is_a_chain(options: [Option]) {
  claim every option in options {
    every id in option.depends_on { depends(options, option.id, id) }
  } by {
    prove Chain { ids: [option.id, id] }.links(options, option.id, id)
  }
}

proof fn reach_goes_on(options: [Option], ids: [Id]) {
  claim every option in options {
    every id in option.depends_on {
      if is_reached(options, ids, option.id) { is_reached(options, ids, id) }
    }
  } by {
    one_link_is_a_chain(options)
    prove every first in ids {
      if depends(options, first, option.id) { depends(options, first, id) }
    } by {
      dependencies_join(options, first, option.id, id)
    }
  }
}

proof fn closed_has_chain(
  options: [Option],
  has: fn(Id) -> Bool,
  chain: Chain,
  first: Id,
  last: Id,
) {
  require every option in options {
    every id in option.depends_on {
      if has(option.id) { has(id) }
    }
  }

  require chain.links(options, first, last), has(first)
  decreases chain.ids.size
  claim has(last)

  if chain.ids.size > 2 {
    closed_has_chain(options, has, Chain { ids: chain.ids[1..] }, chain.ids[1], last)
  }
}

// A set that has what its members depend on directly has all that they depend on.
proof fn closed_has_all(options: [Option], has: fn(Id) -> Bool) {
  require every option in options {
    every id in option.depends_on {
      if has(option.id) { has(id) }
    }
  }

  claim every first: Id {
    every last: Id {
      if has(first) and depends(options, first, last) { has(last) }
    }
  } by {
    prove every chain: Chain {
      if chain.links(options, first, last) { has(last) }
    } by {
      closed_has_chain(options, has, chain, first, last)
    }
  }
}

proof fn depends_through_first(options: [Option], option: Option, id: Id) {
  require has_unique_ids(options), options.has(option)
  claim depends(options, option.id, id) == is_reached(options, option.depends_on, id)

  one_link_is_a_chain(options)
  prove every first in option.depends_on {
    if depends(options, first, id) { depends(options, option.id, id) }
  } by {
    dependencies_join(options, option.id, first, id)
  }

  prove every chain: Chain {
    if chain.links(options, option.id, id) { is_reached(options, option.depends_on, id) }
  } by {
    prove chain.ids.size == 2 or Chain { ids: chain.ids[1..] }.links(options, chain.ids[1], id)
  }
}

pub proof fn reached_is_depended_on(options: [Option], ids: [Id]) {
  claim every id: Id {
    if is_reached(options, ids, id) { ids.has(id) or is_depended_on(options, id) }
  }
}

pub proof fn narrowed_is_part(request: Request, part: Request, ids: [Id]) {
  require has_unique_ids(request.options), part == narrowed_to(request, ids)
  require every option in request.options {
    if option.is_required { ids.has(option.id) }
  }

  claim is_part(part, request)
  claim every id in ids {
    if is_offered(request.options, id) { is_offered(part.options, id) }
  }

  reach_goes_on(request.options, ids)
}

pub proof fn header_of_part_is_legal(request: Request, part: Request, fields: [Field], size: Int) {
  require is_part(part, request), is_legal(part, fields, size)
  claim is_legal(request, fields, size)
  claim value_of(fields, request.options) == value_of(fields, part.options)

  prove every field in fields {
    field_value(field, request.options) == field_value(field, part.options)
  }
}

spec fn fields_in(fields: [Field], options: [Option]) -> [Field] {
  fields.filter(field => is_offered(options, field.id))
}

// Taking out the other options' fields leaves these apart, and after what they depend on.
proof fn fields_stay_in_order(fields: [Field], options: [Option], size: Int) {
  spec kept = fields_in(fields, options)

  require are_apart(fields, size), rules.has_no_duplicates(fields)
  require every option in options {
    every i, field in fields {
      every id in option.depends_on {
        if field.id == option.id { has_id(fields[..i], id) and is_offered(options, id) }
      }
    }
  }

  claim are_apart(kept, size), rules.has_no_duplicates(kept)
  claim every option in options {
    every i, field in kept {
      every id in option.depends_on {
        if field.id == option.id { has_id(kept[..i], id) }
      }
    }
  }

  if fields.last() is some(last) {
    before = fields[..fields.size - 1]
    fields_stay_in_order(before, options, last.offset)
  }
}

proof fn part_of_header_is_legal(request: Request, part: Request, fields: [Field], size: Int) {
  spec kept = fields_in(fields, part.options)

  require is_part(part, request), is_legal(request, fields, size)

  claim is_legal(part, kept, size)
  claim every id: Id {
    has_id(kept, id) == (has_id(fields, id) and is_offered(part.options, id))
  }

  prove every id: Id {
    if has_id(fields, id) { is_offered(request.options, id) }
  }

  fields_stay_in_order(fields, part.options, size)
  prove every id: Id {
    has_id(kept, id) == (has_id(fields, id) and is_offered(part.options, id))
  }

  prove rules.keeps_links(kept, part)
}

pub proof fn part_keeps_headers(request: Request, part: Request, ids: [Id]) {
  require is_part(part, request), every id in ids { is_offered(part.options, id) }
  claim can_send(part, ids) == can_send(request, ids)

  prove every header: Header {
    if has_legal_header(request, header) and has_ids(header.fields, ids) { can_send(part, ids) }
  } by {
    part_of_header_is_legal(request, part, header.fields, header.size)
  }
}

proof fn part_has_no_more_chains(options: [Option], some_of: [Option]) {
  require every option in some_of { options.has(option) }
  claim every id: Id {
    every other: Id {
      if depends(some_of, id, other) { depends(options, id, other) }
    }
  }
}

pub proof fn part_keeps_problems(request: Request, part: Request) {
  require is_part(part, request)
  claim every problem: Problem {
    if problem is not :too_many_options(_) and has_problem(part.options, problem) {
      has_problem(request.options, problem)
    }
  }

  part_has_no_more_chains(request.options, part.options)
}

pub proof fn only_needed_are_left(request: Request, part: Request, required: [Id]) {
  spec options = request.options

  require part == narrowed_to(request, required), is_part(part, request)
  require every id in required {
    any option in options { option.id == id and option.is_required }
  }

  claim every option in part.options { is_needed(part.options, option.id) }
  claim part.options.size <= most_needed(options, [])

  reached_is_depended_on(options, required)
  reach_goes_on(part.options, required)
  reach_goes_on(options, required)
  closed_has_all(
    options,
    id => is_reached(options, required, id) and is_reached(part.options, required, id),
  )
  prove every option in options {
    if required.has(option.id) { option.is_required }
  }
}

pub proof fn fewer_need_fewer_states(count: Int, more: Int, room: Int) {
  require 0 <= count <= more, room >= 0
  claim enough_states(count, room) <= enough_states(more, room)
}

// Only the first few options are required, so the others only count if they're named or depended
// on.
pub proof fn few_are_counted(options: [Option], first: Int, ids: [Id], counts: fn(Option) -> Bool) {
  require has_unique_ids(options), 0 <= first <= options.size
  require every option in options[first..] {
    if counts(option) { ids.has(option.id) or is_depended_on(options, option.id) }
  }

  claim options.count(counts) <= count_with_dependencies(options, first) + ids.size

  rest = options[first..]
  pigeonhole(rest.filter(option => ids.has(option.id)), option => option.id, ids)
  prove rest.count(counts)
    <= rest.count(option => ids.has(option.id))
      + rest.count(option => is_depended_on(options, option.id))
}

pub proof fn few_are_needed(request: Request, first: Int, ids: [Id], count: Int) {
  spec options = request.options

  require has_unique_ids(options), 0 <= first <= options.size
  require every i, option in options { i < first or not option.is_required }
  require count >= count_with_dependencies(options, first) + ids.size

  claim every problem: Problem {
    if is_true_failure_within(request, most_needed(options, ids), problem) {
      is_true_failure_within(request, count, problem)
    }
  }

  few_are_counted(
    options,
    first,
    ids,
    option => option.is_required or ids.has(option.id) or is_depended_on(options, option.id),
  )
}
