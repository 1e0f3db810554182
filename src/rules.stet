// The rules that a plan has to keep, for claims to name. None of this is compiled.

import ./plan { Field, Plan, is_place_for }
import ./request { Id, Request }

spec fn has_id(fields: [Field], id: Id) -> Bool {
  any field in fields { field.id == id }
}

pub spec fn is_aligned(plan: Plan, request: Request) -> Bool {
  every field in plan.fields {
    any option in request.options { is_place_for(field, option, request.format) }
  }
}

pub spec fn has_required(plan: Plan, request: Request) -> Bool {
  every option in request.options {
    if option.is_required { has_id(plan.fields, option.id) }
  }
}

pub spec fn has_no_repeats(plan: Plan) -> Bool {
  every i, field in plan.fields { not has_id(plan.fields[..i], field.id) }
}

pub spec fn keeps_links(plan: Plan, request: Request) -> Bool {
  every option in request.options {
    every i, field in plan.fields {
      if field.id == option.id {
        (every id in option.depends_on { has_id(plan.fields[..i], id) })
          and every id in option.excludes { id == option.id or not has_id(plan.fields, id) }
      }
    }
  }
}
