// Turns the options that a search chose into a plan, with their offsets and all that waits.

import ./plan { Field, Plan, Waiting, are_apart, end_of }
import ./request { Option, Request, has_unique_ids }
import ./rules { is_accounted_for, is_place_for, is_unsent, value_of, waits_in_order, waits_once }

// An option that was chosen, by its position in the request.
pub data Choice { index: Size, entry_count: Size = 0 }

// Puts the chosen options in the given order, each as early as its alignment allows.
pub fn lay_out(request: Request, choices: [Choice]) -> Plan {
  claim result.format == request.format and is_laid_out(request, choices, result.fields)
  claim result.size == request.format.whole_size(end_of(result.fields))
  claim not result.is_from_short_list
  claim every option in request.options { is_accounted_for(option, result.fields, result.waiting) }
  claim every each in result.waiting { is_unsent(each, request.options, result.fields) }
  claim if has_unique_ids(request.options) { waits_once(result.waiting) }
  claim waits_in_order(result.waiting, request.options)
  claim if has_unique_ids(request.options) {
    result.total_value == value_of(result.fields, request.options)
  }

  format = request.format
  var fields = List<Field>(), end: Size = 0, value = 0
  fields.reserve(choices.size)
  for choice in choices {
    invariant are_apart(fields, end), end == end_of(fields)
    invariant if has_unique_ids(request.options) { value == value_of(fields, request.options) }

    option = request.options[choice.index]
    offset = format.next_offset(option.alignment, end)
    size = option.size_with(choice.entry_count)
    fields.push(Field { id: option.id, offset, size, entry_count: choice.entry_count })
    end = offset + size
    value += option.value_with(choice.entry_count)
  }

  waiting = left_over(request.options, fields)
  Plan.new(format, fields, waiting, size: format.padded_size(end), total_value: value)
}

// Whether each field is its choice's, and starts as early as it can.
pub spec fn is_laid_out(request: Request, choices: [Choice], fields: [Field]) -> Bool {
  fields.size == choices.size and every i, field in fields {
    request.options.get(choices[i].index) is some(option)
      and is_place_for(field, option, request.format)
      and field.entry_count == choices[i].entry_count
      and field.offset == request.format.first_offset(option.alignment, end_of(fields[..i]))
  }
}

// Lists the options and entries that these fields leave out.
pub fn left_over(options: [Option], fields: [Field]) -> List<Waiting> {
  claim every option in options { is_accounted_for(option, fields, result) }
  claim every each in result { is_unsent(each, options, fields) }
  claim if has_unique_ids(options) { waits_once(result) }
  claim waits_in_order(result, options)

  var waiting = List<Waiting>()
  for done, option in options {
    invariant every each in waiting {
      any i in 0..done { options[i].id == each.id }
    }

    match fields.first_where(field => field.id == option.id) {
      none => waiting.push(Waiting { id: option.id })
      some(field) => if field.entry_count < option.entries_offered() {
        waiting.push(Waiting { id: option.id, part: :entries_from(field.entry_count) })
      }
    }
  }

  waiting
}
