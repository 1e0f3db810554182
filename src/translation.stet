// The rules speak of a request's options and a header's fields, and the search of candidates and
// choices. These lemmas carry facts from one to the other. None of this is compiled.

import ./candidates { Candidate, Candidates, clash, is_flawed }
import ./header { amount, end_of, has_option, is_legal, is_on_offer, standing, total }
import ./plan { Choice, Field, are_apart, field_value, is_laid_out, is_place_for }
import ./problem { max_options }
import ./request { Format, Option, Request }
import ./rules

// Whether each field is its choice's, wherever it has been put.
spec fn correspond(request: Request, choices: [Choice], fields: [Field]) -> Bool {
  fields.size == choices.size and every k in 0..fields.size {
    choices[k].index < request.options.size
      and is_place_for(fields[k], request.options[choices[k].index], request.format)
      and fields[k].entry_count == choices[k].entry_count
  }
}

proof fn amounts_agree(candidates: Candidates, request: Request, choice: Choice, field: Field) {
  require candidates.describe(request.options), is_on_offer(candidates, choice)
  require is_place_for(field, request.options[choice.index], request.format)
  require field.entry_count == choice.entry_count
  claim amount(candidates.list, choice, :bytes) == field.size
  claim amount(candidates.list, choice, :value) == field_value(field, request.options)

  prove candidates.list[choice.index].has_shape_of(request.options[choice.index])
  prove field_value(field, request.options)
    == request.options[choice.index].worth(field.entry_count)
}

proof fn totals_agree(
  candidates: Candidates,
  request: Request,
  choices: [Choice],
  fields: [Field],
) {
  require candidates.describe(request.options), correspond(request, choices, fields)
  require every choice in choices { is_on_offer(candidates, choice) }
  claim total(candidates.list, choices, :bytes) == fields.sum(field => field.size)
  claim total(candidates.list, choices, :value) == plan.value_of(fields, request.options)

  last = fields.size - 1
  if last >= 0 {
    totals_agree(candidates, request, choices[..last], fields[..last])
    amounts_agree(candidates, request, choices[last], fields[last])
  }
}

proof fn ends_agree(candidates: Candidates, request: Request, choices: [Choice], fields: [Field]) {
  require candidates.describe(request.options), is_laid_out(request, choices, fields)
  require every choice in choices { is_on_offer(candidates, choice) }
  claim end_of(candidates.list, request.format, choices) == plan.end_of(fields)

  last = fields.size - 1
  if last >= 0 {
    ends_agree(candidates, request, choices[..last], fields[..last])
    amounts_agree(candidates, request, choices[last], fields[last])
  }
}

pub proof fn layout_is_legal(
  candidates: Candidates,
  request: Request,
  choices: [Choice],
  fields: [Field],
  size: Int,
) {
  require candidates.is_well_formed(), candidates.describe(request.options)
  require is_legal(candidates, request.format, choices), is_laid_out(request, choices, fields)
  require size == request.format.whole_size(plan.end_of(fields)), are_apart(fields, size)
  claim rules.is_legal(request, fields, size)
  claim rules.standing(request, fields, size) == standing(candidates.list, request.format, choices)

  ends_agree(candidates, request, choices, fields)
  totals_agree(candidates, request, choices, fields)
  options = request.options
  prove every k, field in fields {
    rules.may_carry(options[choices[k].index], field.entry_count)
  }

  prove rules.are_offered(fields, request)
  prove rules.has_no_repeats(fields)
  prove every i, option in options { rules.has_id(fields, option.id) == has_option(choices, i) }
  prove rules.has_required(fields, request)
  prove every k, choice in choices {
    every id in options[choice.index].depends_on { rules.has_id(fields[..k], id) }
  } by {
    if options.find_where(option => option.id == id) is some(other) {
      prove candidates.list[choice.index].needs.holds(other)
      if choices[..k].find_where(each => each.index == other) is some(j) {
        prove fields[..k][j].id == id
      }
    }
  }

  prove every a in choices {
    every b in choices { not clash(options, a.index, b.index) }
  }

  prove rules.keeps_links(fields, request)
}
