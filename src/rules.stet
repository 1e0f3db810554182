// The rules that a plan has to keep, for claims to name. None of this is compiled.

import ./plan { Field, Waiting, are_apart }
import ./problem { Problem }
import ./request { Format, Id, Option, Request, enough_states }

// Any header at all, whether or not the package would make it.
pub data Header { fields: List<Field>, size: Size }

// Whether a header with these fields, padded to this size, keeps all of a request's rules. It may
// have any amount of filler, anywhere.
pub spec fn is_legal(request: Request, fields: [Field], size: Int) -> Bool {
  0 <= size <= request.format.room
    and (request.format.start + size) % request.format.word_size == 0
    and are_apart(fields, size)
    and (every field in fields { field.size <= request.format.max_option_size })
    and are_offered(fields, request)
    and has_no_duplicates(fields)
    and has_required(fields, request)
    and keeps_links(fields, request)
}

// A better header has a greater standing. It's worth more, or else is shorter, or else has less
// filler.
pub spec fn standing(request: Request, fields: [Field], size: Int) -> (Int, Int, Int) {
  (value_of(fields, request.options), -size, fields.sum(field => field.size))
}

// What the fields' options are worth, with the entries that they carry.
pub spec fn value_of(fields: [Field], options: [Option]) -> Int {
  fields.sum(field => field_value(field, options))
}

pub spec fn field_value(field: Field, options: [Option]) -> Int {
  at = options.find_where(option => option.id == field.id) else return 0
  options[at].worth(field.entry_count)
}

pub spec fn has_id(fields: [Field], id: Id) -> Bool {
  any field in fields { field.id == id }
}

// Whether each field is an option's, with its alignment, and a count of entries that it may carry.
pub spec fn are_offered(fields: [Field], request: Request) -> Bool {
  every field in fields {
    any option in request.options {
      is_place_for(field, option, request.format) and may_carry(option, field.entry_count)
    }
  }
}

// Whether the field has the option's id and size, and starts where the option may.
pub spec fn is_place_for(field: Field, option: Option, format: Format) -> Bool {
  field.id == option.id
    and field.size == option.size + field.entry_count * (option.entries?.size else 0)
    and (format.start + field.offset) % option.alignment.multiple == option.alignment.remainder
}

pub spec fn may_carry(option: Option, entry_count: Int) -> Bool {
  entries = option.entries else return entry_count == 0
  entries.minimum <= entry_count <= entries.values.size
}

pub spec fn has_required(fields: [Field], request: Request) -> Bool {
  every option in request.options {
    if option.is_required { has_id(fields, option.id) }
  }
}

pub spec fn has_no_duplicates(fields: [Field]) -> Bool {
  every i, field in fields { not has_id(fields[..i], field.id) }
}

pub spec fn keeps_links(fields: [Field], request: Request) -> Bool {
  every option in request.options {
    every i, field in fields {
      if field.id == option.id {
        (every id in option.depends_on { has_id(fields[..i], id) })
          and every id in option.excludes { id == option.id or not has_id(fields, id) }
      }
    }
  }
}

// Whether all of an option is waiting, or it's in the header and any entries that aren't are
// waiting.
pub spec fn is_accounted_for(option: Option, fields: [Field], waiting: [Waiting]) -> Bool {
  waiting.has(Waiting { id: option.id, part: :whole }) or any field in fields {
    field.id == option.id
      and (field.entry_count >= (option.entries?.values.size else 0)
        or waiting.has(Waiting { id: option.id, part: :entries_from(field.entry_count) }))
  }
}

// Whether what's waiting is all of an option that isn't in the header, or just those of its entries
// that aren't.
pub spec fn is_unsent(waiting: Waiting, options: [Option], fields: [Field]) -> Bool {
  any option in options {
    option.id == waiting.id and match waiting.part {
      :whole => every field in fields { field.id != option.id }
      :entries_from(first) => first < (option.entries?.values.size else 0)
        and any field in fields { field.id == option.id and field.entry_count == first }
    }
  }
}

pub spec fn waits_once(waiting: [Waiting]) -> Bool {
  every i in 0..waiting.size {
    every j in 0..i { waiting[j].id != waiting[i].id }
  }
}

// Whether whatever waits was offered after all that waits before it.
pub spec fn waits_in_order(waiting: [Waiting], options: [Option]) -> Bool {
  every i in 0..waiting.size {
    every j in 0..i {
      any later, option in options {
        option.id == waiting[i].id
          and any earlier in 0..later { options[earlier].id == waiting[j].id }
      }
    }
  }
}

pub spec fn is_offered(options: [Option], id: Id) -> Bool {
  any option in options { option.id == id }
}

// Some ids, each of which is an option's that depends on the next.
pub spec data Chain { ids: List<Id> }

pub spec fn Chain.links(self, options: [Option], first: Id, last: Id) -> Bool {
  @ids.size >= 2
    and @ids[0] == first
    and @ids[@ids.size - 1] == last
    and every i in 1..@ids.size { depends_directly(options, @ids[i - 1], @ids[i]) }
}

pub spec fn depends_directly(options: [Option], id: Id, other: Id) -> Bool {
  any option in options { option.id == id and option.depends_on.has(other) }
}

// Whether one option depends on another, directly or through others.
pub spec fn depends(options: [Option], id: Id, other: Id) -> Bool {
  opaque

  any chain: Chain { chain.links(options, id, other) }
}

// Whether an option is required, or a required one depends on it.
pub spec fn is_needed(options: [Option], id: Id) -> Bool {
  any option in options {
    option.is_required and (option.id == id or depends(options, option.id, id))
  }
}

// Whether the options really have this problem.
pub spec fn has_problem(options: [Option], problem: Problem) -> Bool {
  match problem {
    :too_many_options(count) => count == options.size and count > 64
    :duplicate_id(id) => any i, option in options {
      option.id == id and is_offered(options[..i], id)
    }
    :dependency_cycle(id) => depends(options, id, id)
    :missing_dependency(id, other) => is_needed(options, id)
      and depends_directly(options, id, other)
      and not is_offered(options, other)
    :too_few_entries(id) => is_needed(options, id)
      and any option in options { option.id == id and lacks_entries(option) }
    :conflict(id, other) => id != other
      and is_needed(options, id)
      and is_needed(options, other)
      and is_offered(options, other)
      and any option in options { option.id == id and option.excludes.has(other) }
    :no_room | :too_many_states(_) => false
  }
}

pub spec fn lacks_entries(option: Option) -> Bool {
  option.entries is some(entries) and entries.values.size < entries.minimum
}

// Whether a call may fail with this problem, because the request really has it.
pub spec fn is_true_failure(request: Request, problem: Problem) -> Bool {
  match problem {
    :no_room => not can_send(request, [])
    :too_many_states(limit) => limit == request.max_states
      and limit < enough_states(request.options.size, request.format.room)
    else => has_problem(request.options, problem)
  }
}

// The same, but a limit may only be reached if this many of the options could reach it.
pub spec fn is_true_failure_within(request: Request, count: Int, problem: Problem) -> Bool {
  most = min(count, request.options.size)
  match problem {
    :too_many_options(offered) => 64 < offered <= most
    :too_many_states(limit) =>
      limit == request.max_states and limit < enough_states(most, request.format.room)
    else => is_true_failure(request, problem)
  }
}

pub spec fn is_depended_on(options: [Option], id: Id) -> Bool {
  any option in options { option.depends_on.has(id) }
}

// Counts the first few options, and each later one that any option depends on.
pub spec fn count_with_dependencies(options: [Option], first: Int) -> Int {
  first
    + options[first.clamp(0, options.size)..].count(option => is_depended_on(options, option.id))
}

pub spec fn has_ids(fields: [Field], ids: [Id]) -> Bool {
  every id in ids { has_id(fields, id) }
}

pub spec fn has_legal_header(request: Request, header: Header) -> Bool {
  is_legal(request, header.fields, header.size)
}

// Whether some legal header has all of these options.
pub spec fn can_send(request: Request, ids: [Id]) -> Bool {
  any header: Header {
    is_legal(request, header.fields, header.size) and has_ids(header.fields, ids)
  }
}

// Whether a header is legal and has these options, and no such header is better.
pub spec fn is_best_with(request: Request, ids: [Id], fields: [Field], size: Int) -> Bool {
  is_legal(request, fields, size) and has_ids(fields, ids) and every header: Header {
    if is_legal(request, header.fields, header.size) and has_ids(header.fields, ids) {
      standing(request, fields, size) >= standing(request, header.fields, header.size)
    }
  }
}

// The due options that count as required. Each does if it can go with the earlier ones that do.
pub spec fn taken(request: Request, due: [Id]) -> [Id] {
  last = due.last() else return []
  earlier = taken(request, due[..due.size - 1])
  if can_send(request, earlier + [last]) { earlier + [last] } else { earlier }
}

pub spec fn with_required(options: [Option], ids: [Id]) -> [Option] {
  options.map(option => Option { ..option, is_required: option.is_required or ids.has(option.id) })
}
