// The rules that a plan has to keep, for claims to name. None of this is compiled.

import ./plan { Field, Plan, is_place_for }
import ./problem { Problem }
import ./request { Id, Option, Request }

spec fn has_id(fields: [Field], id: Id) -> Bool {
  any field in fields { field.id == id }
}

pub spec fn is_offered(options: [Option], id: Id) -> Bool {
  any option in options { option.id == id }
}

// Some ids, each of which is an option's that depends on the next.
pub spec data Chain { ids: List<Id> }

pub spec fn Chain.links(self, options: [Option], first: Id, last: Id) -> Bool {
  @ids.size >= 2
    and @ids[0] == first
    and @ids[@ids.size - 1] == last
    and every i in 1..@ids.size { depends_directly(options, @ids[i - 1], @ids[i]) }
}

pub spec fn depends_directly(options: [Option], id: Id, other: Id) -> Bool {
  any option in options { option.id == id and option.depends_on.has(other) }
}

// Whether one option depends on another, directly or through others.
pub spec fn depends(options: [Option], id: Id, other: Id) -> Bool {
  opaque

  any chain: Chain { chain.links(options, id, other) }
}

// Whether an option is required, or a required one depends on it.
pub spec fn is_needed(options: [Option], id: Id) -> Bool {
  any option in options {
    option.is_required and (option.id == id or depends(options, option.id, id))
  }
}

// Whether the options really have this problem.
pub spec fn has_problem(options: [Option], problem: Problem) -> Bool {
  match problem {
    :too_many_options(count) => count == options.size and count > 64
    :duplicate_id(id) => any i, option in options {
      option.id == id and is_offered(options[..i], id)
    }
    :dependency_cycle(id) => depends(options, id, id)
    :missing_dependency(id, other) => is_needed(options, id)
      and depends_directly(options, id, other)
      and not is_offered(options, other)
    :too_few_entries(id) => is_needed(options, id)
      and any option in options { option.id == id and lacks_entries(option) }
    :conflict(id, other) => id != other
      and is_needed(options, id)
      and is_needed(options, other)
      and is_offered(options, other)
      and any option in options { option.id == id and option.excludes.has(other) }
    :no_room | :too_many_states(_) => false
  }
}

pub spec fn lacks_entries(option: Option) -> Bool {
  option.entries is some(entries) and entries.values.size < entries.minimum
}

pub spec fn is_aligned(plan: Plan, request: Request) -> Bool {
  every field in plan.fields {
    any option in request.options { is_place_for(field, option, request.format) }
  }
}

pub spec fn has_required(plan: Plan, request: Request) -> Bool {
  every option in request.options {
    if option.is_required { has_id(plan.fields, option.id) }
  }
}

pub spec fn has_no_repeats(plan: Plan) -> Bool {
  every i, field in plan.fields { not has_id(plan.fields[..i], field.id) }
}

pub spec fn keeps_links(plan: Plan, request: Request) -> Bool {
  every option in request.options {
    every i, field in plan.fields {
      if field.id == option.id {
        (every id in option.depends_on { has_id(plan.fields[..i], id) })
          and every id in option.excludes { id == option.id or not has_id(plan.fields, id) }
      }
    }
  }
}
