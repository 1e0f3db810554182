// Why leaving out the entries that couldn't fit changes no answer.

part of trim

// Whether two requests have the same legal headers, with the same values, and the same problems.
pub spec fn are_alike(request: Request, other: Request) -> Bool {
  (every header: Header {
    is_legal(request, header.fields, header.size) == is_legal(other, header.fields, header.size)
      and if is_legal(request, header.fields, header.size) {
        value_of(header.fields, request.options) == value_of(header.fields, other.options)
      }
  })
    and every problem: Problem {
      has_problem(request.options, problem) == has_problem(other.options, problem)
    }
}

pub spec fn is_trimmed_request(request: Request, whole: Request) -> Bool {
  request.format == whole.format
    and request.options.size == whole.options.size
    and every i, option in whole.options {
      is_trimmed(request.options[i], option, option.entry_values(), whole.format)
    }
}

pub proof fn trimming_changes_nothing(request: Request, whole: Request) {
  require is_trimmed_request(request, whole)
  claim are_alike(request, whole)
}
