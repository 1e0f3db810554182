// The rules speak of a request's options and a header's fields, and the search of candidates and
// choices. These lemmas carry facts from one to the other. None of this is compiled.

import ./candidates { Candidates, clash, is_flawed }
import ./header { amount, end_of, has_option, is_in_order, is_legal, is_on_offer, standing, total }
import ./layout { Choice, is_laid_out }
import ./plan { Field, are_apart }
import ./problem { max_options }
import ./request { Id, Request, first_offset_is_first, has_unique_ids, max_length }
import ./rules

// Whether each field is its choice's, wherever it has been put.
spec fn correspond(request: Request, choices: [Choice], fields: [Field]) -> Bool {
  fields.size == choices.size and every k in 0..fields.size {
    choices[k].index < request.options.size
      and rules.is_place_for(fields[k], request.options[choices[k].index], request.format)
      and fields[k].entry_count == choices[k].entry_count
  }
}

proof fn amounts_agree(candidates: Candidates, request: Request, choice: Choice, field: Field) {
  require candidates.describe(request), is_on_offer(candidates, choice)
  require rules.is_place_for(field, request.options[choice.index], request.format)
  require field.entry_count == choice.entry_count
  claim amount(candidates.list, choice, :bytes) == field.size <= request.format.max_option_size
  claim amount(candidates.list, choice, :value) == rules.field_value(field, request.options)

  prove rules.field_value(field, request.options)
    == request.options[choice.index].worth(field.entry_count)
}

proof fn totals_agree(
  candidates: Candidates,
  request: Request,
  choices: [Choice],
  fields: [Field],
) {
  require candidates.describe(request), correspond(request, choices, fields)
  require every choice in choices { is_on_offer(candidates, choice) }
  claim total(candidates.list, choices, :bytes) == fields.sum(field => field.size)
  claim total(candidates.list, choices, :value) == rules.value_of(fields, request.options)

  last = fields.size - 1
  if last >= 0 {
    totals_agree(candidates, request, choices[..last], fields[..last])
    amounts_agree(candidates, request, choices[last], fields[last])
  }
}

proof fn ends_agree(candidates: Candidates, request: Request, choices: [Choice], fields: [Field]) {
  require candidates.describe(request), is_laid_out(request, choices, fields)
  require every choice in choices { is_on_offer(candidates, choice) }
  claim end_of(candidates.list, request.format, choices) == plan.end_of(fields)

  last = fields.size - 1
  if last >= 0 {
    ends_agree(candidates, request, choices[..last], fields[..last])
  }
}

pub proof fn layout_is_legal(
  candidates: Candidates,
  request: Request,
  choices: [Choice],
  fields: [Field],
  size: Int,
) {
  require candidates.is_well_formed(), candidates.describe(request)
  require is_legal(candidates, request.format, choices), is_laid_out(request, choices, fields)
  require size == request.format.whole_size(plan.end_of(fields)), are_apart(fields, size)
  claim rules.is_legal(request, fields, size)
  claim rules.standing(request, fields, size) == standing(candidates.list, request.format, choices)

  // This shows that no choice is an option whose minimum of entries `candidate` cut short.
  prove every k, choice in choices { candidates.list[choice.index].size <= max_length } by {
    header.ends_grow(candidates.list, request.format, choices, k + 1)
  }

  prove every k, field in fields { field.size <= request.format.max_option_size } by {
    amounts_agree(candidates, request, choices[k], field)
  }

  ends_agree(candidates, request, choices, fields)
  totals_agree(candidates, request, choices, fields)
  options = request.options
  prove every k, field in fields {
    rules.may_carry(options[choices[k].index], field.entry_count)
  }

  prove rules.are_offered(fields, request)
  prove rules.has_no_duplicates(fields)
  prove every i, option in options { rules.has_id(fields, option.id) == has_option(choices, i) }
  prove every k, choice in choices {
    every id in options[choice.index].depends_on { rules.has_id(fields[..k], id) }
  } by {
    if options.find_where(option => option.id == id) is some(other) {
      prove candidates.list[choice.index].needs.holds(other)
    }
  }

  prove every a in choices {
    every b in choices { not clash(options, a.index, b.index) }
  }

  prove rules.keeps_links(fields, request)
}

// The choices that a header's fields stand for.
pub spec fn choices_of(request: Request, fields: [Field]) -> [Choice] {
  opaque

  claim if rules.are_offered(fields, request) and has_unique_ids(request.options) {
    correspond(request, result, fields)
  }

  fields.map(field => Choice {
    index: request.options.find_where(option => option.id == field.id) else 0,
    entry_count: field.entry_count,
  })
}

// Moving each field back to the first offset that it can have never makes a header longer.
proof fn packing_loses_nothing(
  candidates: Candidates,
  request: Request,
  choices: [Choice],
  fields: [Field],
  size: Int,
) {
  require candidates.describe(request), correspond(request, choices, fields)
  require size >= 0,
    are_apart(fields, size),
    every choice in choices { is_on_offer(candidates, choice) }
  claim end_of(candidates.list, request.format, choices) <= size

  last = fields.size - 1
  if last >= 0 {
    packing_loses_nothing(candidates, request, choices[..last], fields[..last], fields[last].offset)

    // The last field's own offset meets its rule, so the first such offset is no later.
    first_offset_is_first(
      request.format,
      candidates.list[choices[last].index].alignment,
      end_of(candidates.list, request.format, choices[..last]),
      fields[last].offset,
    )
  }
}

proof fn chain_comes_first(request: Request, fields: [Field], chain: rules.Chain, at: Int, id: Id) {
  require rules.keeps_links(fields, request), 0 <= at < fields.size
  require chain.links(request.options, fields[at].id, id)
  decreases chain.ids.size
  claim rules.has_id(fields[..at], id)

  if chain.ids.size > 2
      and fields[..at].find_where(field => field.id == chain.ids[1]) is some(next) {
    chain_comes_first(request, fields, rules.Chain { ids: chain.ids[1..] }, next, id)
  }
}

pub proof fn dependency_comes_first(request: Request, fields: [Field], at: Int, id: Id) {
  require rules.keeps_links(fields, request), 0 <= at < fields.size
  claim if rules.depends(request.options, fields[at].id, id) { rules.has_id(fields[..at], id) }

  prove every chain: rules.Chain {
    if chain.links(request.options, fields[at].id, id) { rules.has_id(fields[..at], id) }
  } by {
    chain_comes_first(request, fields, chain, at, id)
  }
}

proof fn choices_are_in_order(
  candidates: Candidates,
  request: Request,
  choices: [Choice],
  fields: [Field],
  size: Int,
) {
  require candidates.is_well_formed(), candidates.describe(request)
  require rules.is_legal(request, fields, size), correspond(request, choices, fields)
  claim is_in_order(candidates, choices)
  claim every i in 0..max_options {
    if candidates.required.holds(i) { has_option(choices, i) }
  }

  (options, list) = (request.options, candidates.list)
  prove every k in 0..choices.size {
    every i in 0..list.size {
      if list[choices[k].index].needs.holds(i) {
        any j in 0..k { choices[j].index == i }
      }
    }
  } by {
    dependency_comes_first(request, fields, k, options[i].id)
  }

  prove every i in 0..list.size {
    if candidates.required.holds(i) { has_option(choices, i) }
  } by {
    prove every k in 0..fields.size {
      if rules.depends(options, fields[k].id, options[i].id) { rules.has_id(fields, options[i].id) }
    }
  }

  prove every k in 0..choices.size {
    every i in 0..list.size {
      if list[i].dependents.holds(choices[k].index) { has_option(choices, i) }
    }
  }

  prove every k in 0..choices.size {
    every j in 0..choices.size { not clash(options, choices[k].index, choices[j].index) }
  }

  prove every k in 0..choices.size {
    every j in 0..choices.size { not list[choices[k].index].rivals.holds(choices[j].index) }
  }

  prove every k in 0..choices.size {
    rules.may_carry(options[choices[k].index], choices[k].entry_count)
  }

  // Without this, the next step is a long search.
  prove every k in 0..choices.size {
    every id in options[choices[k].index].depends_on { rules.is_offered(options, id) }
  } by {
    prove rules.has_id(fields[..k], id)
  }

  prove every k in 0..choices.size { not is_flawed(options[choices[k].index], options) }
}

// Any legal header, wherever its filler is, has choices that are legal and at least as good.
proof fn choices_are_no_worse(
  candidates: Candidates,
  request: Request,
  fields: [Field],
  size: Int,
) {
  require candidates.is_well_formed(),
    candidates.describe(request),
    rules.is_legal(request, fields, size)

  spec choices = choices_of(request, fields)
  claim is_legal(candidates, request.format, choices)
  claim standing(candidates.list, request.format, choices) >= rules.standing(request, fields, size)

  choices_are_in_order(candidates, request, choices, fields, size)
  totals_agree(candidates, request, choices, fields)
  packing_loses_nothing(candidates, request, choices, fields, size)
}

pub proof fn every_header_has_choices(candidates: Candidates, request: Request) {
  require candidates.is_well_formed(), candidates.describe(request)
  claim every header: rules.Header {
    if rules.is_legal(request, header.fields, header.size) {
      any choices: List<Choice> {
        is_legal(candidates, request.format, choices)
          and standing(candidates.list, request.format, choices)
            >= rules.standing(request, header.fields, header.size)
      }
    }
  } by {
    choices_are_no_worse(candidates, request, header.fields, header.size)
  }
}
