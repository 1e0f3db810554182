// Why leaving out the entries that couldn't fit changes no answer.

part of trim

// Whether two requests have the same legal headers, with the same values, and the same problems.
pub spec fn are_alike(request: Request, other: Request) -> Bool {
  (every header: Header {
    is_legal(request, header.fields, header.size) == is_legal(other, header.fields, header.size)
      and if has_unique_ids(request.options) and is_legal(request, header.fields, header.size) {
        value_of(header.fields, request.options) == value_of(header.fields, other.options)
      }
  })
    and every problem: Problem {
      has_problem(request.options, problem) == has_problem(other.options, problem)
    }
}

pub spec fn is_trimmed_request(request: Request, untrimmed: Request) -> Bool {
  request.format == untrimmed.format
    and request.options.size == untrimmed.options.size
    and every i, option in untrimmed.options {
      is_trimmed(request.options[i], option, option.entry_values(), untrimmed.format)
    }
}

pub proof fn trimming_changes_nothing(request: Request, untrimmed: Request) {
  require is_trimmed_request(request, untrimmed)
  claim are_alike(request, untrimmed)

  prove every header: Header {
    is_legal(request, header.fields, header.size) == is_legal(untrimmed, header.fields, header.size)
      and if has_unique_ids(request.options) and is_legal(request, header.fields, header.size) {
        value_of(header.fields, request.options) == value_of(header.fields, untrimmed.options)
      }
  } by {
    trimming_keeps_header(request, untrimmed, header.fields, header.size)
  }

  trimming_keeps_problems(request, untrimmed)
}

proof fn trimming_keeps_header(request: Request, untrimmed: Request, fields: [Field], size: Int) {
  require is_trimmed_request(request, untrimmed)
  claim is_legal(request, fields, size) == is_legal(untrimmed, fields, size)
  claim if has_unique_ids(request.options) and is_legal(request, fields, size) {
    value_of(fields, request.options) == value_of(fields, untrimmed.options)
  }

  if fields.all(field => field.size <= untrimmed.format.largest_field()) {
    prove rules.are_offered(fields, request) == rules.are_offered(fields, untrimmed)
    prove every field in fields {
      if has_unique_ids(request.options) and is_legal(request, fields, size) {
        field_value(field, request.options) == field_value(field, untrimmed.options)
      }
    }
  }
}

proof fn trimming_keeps_problems(request: Request, untrimmed: Request) {
  require is_trimmed_request(request, untrimmed)
  claim every problem: Problem {
    has_problem(request.options, problem) == has_problem(untrimmed.options, problem)
  }

  (options, all) = (request.options, untrimmed.options)
  prove every id: Id { is_offered(options, id) == is_offered(all, id) }
  prove every id: Id {
    every other: Id {
      rules.depends_directly(options, id, other) == rules.depends_directly(all, id, other)
    }
  }

  prove every id: Id {
    every other: Id { depends(options, id, other) == depends(all, id, other) }
  }
}
