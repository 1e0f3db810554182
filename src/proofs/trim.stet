// Why leaving out the entries that couldn't fit changes no answer.

part of trim

// Whether two requests have the same legal headers, with the same values, and the same problems.
pub spec fn are_alike(request: Request, other: Request) -> Bool {
  (every header: Header {
    is_legal(request, header.fields, header.size) == is_legal(other, header.fields, header.size)
      and if has_unique_ids(request.options) and is_legal(request, header.fields, header.size) {
        value_of(header.fields, request.options) == value_of(header.fields, other.options)
      }
  })
    and every problem: Problem {
      has_problem(request.options, problem) == has_problem(other.options, problem)
    }
}

pub spec fn is_trimmed_request(request: Request, whole: Request) -> Bool {
  request.format == whole.format
    and request.options.size == whole.options.size
    and every i, option in whole.options {
      is_trimmed(request.options[i], option, option.entry_values(), whole.format)
    }
}

pub proof fn trimming_changes_nothing(request: Request, whole: Request) {
  require is_trimmed_request(request, whole)
  claim are_alike(request, whole)

  prove every header: Header {
    is_legal(request, header.fields, header.size) == is_legal(whole, header.fields, header.size)
      and if has_unique_ids(request.options) and is_legal(request, header.fields, header.size) {
        value_of(header.fields, request.options) == value_of(header.fields, whole.options)
      }
  } by {
    trimming_keeps_header(request, whole, header.fields, header.size)
  }

  trimming_keeps_problems(request, whole)
}

proof fn trimming_keeps_header(request: Request, whole: Request, fields: [Field], size: Int) {
  require is_trimmed_request(request, whole)
  claim is_legal(request, fields, size) == is_legal(whole, fields, size)
  claim if has_unique_ids(request.options) and is_legal(request, fields, size) {
    value_of(fields, request.options) == value_of(fields, whole.options)
  }

  if fields.all(field => field.size <= whole.format.largest_field()) {
    prove rules.are_offered(fields, request) == rules.are_offered(fields, whole)
    prove every field in fields {
      if has_unique_ids(request.options) and is_legal(request, fields, size) {
        field_value(field, request.options) == field_value(field, whole.options)
      }
    }
  }
}

proof fn trimming_keeps_problems(request: Request, whole: Request) {
  require is_trimmed_request(request, whole)
  claim every problem: Problem {
    has_problem(request.options, problem) == has_problem(whole.options, problem)
  }

  (options, all) = (request.options, whole.options)
  prove every id: Id { is_offered(options, id) == is_offered(all, id) }
  prove every id: Id {
    every other: Id {
      rules.depends_directly(options, id, other) == rules.depends_directly(all, id, other)
    }
  }

  prove every id: Id {
    every other: Id { depends(options, id, other) == depends(all, id, other) }
  }
}
