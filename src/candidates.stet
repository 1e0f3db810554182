// Checks a request, and turns its options into the form that the search works on.

import ./option_set { OptionSet }
import ./problem { Problem, max_options }
import ./request { Alignment, Option, PositiveLength, Request }

pub data Candidate { size: PositiveLength, value: Int, alignment: Alignment }

// The list and the sets use the options' positions in the request.
pub data Candidates { list: List<Candidate>, available: OptionSet, required: OptionSet }

pub fn prepare(request: Request) -> Candidates fails Problem {
  options = request.options
  if options.size > max_options { fail :too_many_options(options.size) }
  check_ids(options)

  var available = OptionSet {}, required = OptionSet {}
  for index, option in options {
    available.add(index)
    if option.is_required { required.add(index) }
  }

  list = options.map(option => Candidate {
    size: option.size,
    value: option.value,
    alignment: option.alignment,
  })

  Candidates { list, available, required }
}

fn check_ids(options: [Option]) fails Problem {
  for index, option in options {
    if options[..index].any(other => other.id == option.id) { fail :duplicate_id(option.id) }
  }
}
