// How a request compares with one that requires more of its options.

part of requiring

pub spec fn is_stricter(stricter: Request, request: Request, ids: [Id]) -> Bool {
  stricter.format == request.format
    and stricter.max_states == request.max_states
    and stricter.options == with_required(request.options, ids)
}

proof fn requiring_keeps_header(
  request: Request,
  stricter: Request,
  ids: [Id],
  fields: [Field],
  size: Int,
) {
  require is_stricter(stricter, request, ids), every id in ids { is_offered(request.options, id) }
  claim is_legal(stricter, fields, size)
    == (is_legal(request, fields, size) and has_ids(fields, ids))
  claim value_of(fields, stricter.options) == value_of(fields, request.options)

  prove every field in fields {
    field_value(field, stricter.options) == field_value(field, request.options)
  }
}

pub proof fn requiring_keeps_headers(request: Request, stricter: Request, ids: [Id]) {
  require is_stricter(stricter, request, ids), every id in ids { is_offered(request.options, id) }
  claim every header: Header {
    is_legal(stricter, header.fields, header.size)
        == (is_legal(request, header.fields, header.size) and has_ids(header.fields, ids))
      and value_of(header.fields, stricter.options) == value_of(header.fields, request.options)
  } by {
    requiring_keeps_header(request, stricter, ids, header.fields, header.size)
  }

  claim can_send(stricter, []) == can_send(request, ids)
}

pub proof fn requiring_keeps_problems(request: Request, stricter: Request, ids: [Id]) {
  require is_stricter(stricter, request, ids)
  claim has_unique_ids(stricter.options) == has_unique_ids(request.options)
  claim if ids.is_empty() { stricter == request }
  claim every problem: Problem {
    if not is_about_required(problem) and has_problem(stricter.options, problem) {
      has_problem(request.options, problem)
    }
  }

  prove every id: Id {
    if depends(stricter.options, id, id) { depends(request.options, id, id) }
  }
}

pub proof fn needed_is_sent(request: Request, fields: [Field], size: Int, id: Id) {
  require is_legal(request, fields, size)
  claim if is_needed(request.options, id) { has_id(fields, id) }

  prove every at, field in fields {
    if depends(request.options, field.id, id) { has_id(fields, id) }
  } by {
    dependency_comes_first(request, fields, at, id)
  }
}

proof fn problem_leaves_no_header(request: Request, problem: Problem, fields: [Field], size: Int) {
  require has_unique_ids(request.options), is_legal(request, fields, size)
  require is_about_required(problem)
  claim not has_problem(request.options, problem)

  prove every id: Id {
    if is_needed(request.options, id) { has_id(fields, id) }
  } by {
    needed_is_sent(request, fields, size, id)
  }
}

pub proof fn problems_leave_no_header(request: Request) {
  claim every problem: Problem {
    if has_unique_ids(request.options) and is_about_required(problem) and can_send(request, []) {
      not has_problem(request.options, problem)
    }
  } by {
    prove every header: Header {
      if is_legal(request, header.fields, header.size) { not has_problem(request.options, problem) }
    } by {
      problem_leaves_no_header(request, problem, header.fields, header.size)
    }
  }
}
