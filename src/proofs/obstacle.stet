// How many options are needed, and the least room that they take.

part of obstacle

proof fn requiring_needs_few(options: [Option], stricter: [Option], ids: [Id]) {
  require stricter == with_required(options, ids)
  claim most_needed(stricter, []) == most_needed(options, ids)

  prove every id: Id { is_depended_on(stricter, id) == is_depended_on(options, id) }
}

spec fn least_size(option: Option) -> Int {
  option.size + if option.entries is some(entries) { entries.minimum * entries.size } else { 0 }
}

// The options that have fields take no more than those fields do.
proof fn fields_take_room(options: [Option], fields: [Field], size: Int) {
  require has_unique_ids(options), size >= 0, are_apart(fields, size)
  require every option in options {
    every field in fields {
      if field.id == option.id { least_size(option) <= field.size }
    }
  }

  claim options.sum(option => if has_id(fields, option.id) { least_size(option) } else { 0 })
    <= size

  if fields.last() is some(last) {
    before = fields[..fields.size - 1]
    fields_take_room(options, before, last.offset)
    if options.find_where(option => option.id == last.id) is some(at) {
      sum_differs_at(
        options,
        at,
        option => if has_id(fields, option.id) { least_size(option) } else { 0 },
        option => if has_id(before, option.id) { least_size(option) } else { 0 },
      )
    }
  }
}

proof fn needed_options_fit(request: Request, at: Int) {
  spec options = request.options

  require has_unique_ids(options), 0 <= at < options.size
  require every option in options { is_needed(options, option.id) }

  claim every header: Header {
    if is_legal(request, header.fields, header.size) {
      least_size(options[at]) <= request.format.max_option_size
        and options[..at + 1].sum(option => least_size(option)) <= request.format.room
    }
  } by {
    prove every option in options { has_id(header.fields, option.id) } by {
      needed_is_sent(request, header.fields, header.size, option.id)
    }

    prove every option in options {
      every field in header.fields {
        if field.id == option.id { least_size(option) <= field.size }
      }
    }

    fields_take_room(options[..at + 1], header.fields, header.size)
  }
}
