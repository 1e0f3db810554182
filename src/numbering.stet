// A search numbers entries from 0, and knows nothing of repeats. This fits its plan to what an
// outbox has already sent.

import ./plan { Field, Plan, Waiting }
import ./request { Id }

// Takes a plan for what was still waiting after earlier packets, and gives its entries the numbers
// that they had at first. The repeats are marked, and aren't listed as waiting.
pub fn continued(plan: Plan, unsent: [Waiting], repeats: [Id]) -> Plan {
  claim result.format == plan.format and result.size == plan.size
  claim result.is_from_short_list == plan.is_from_short_list
  claim result.total_value == plan.total_value and have_same_places(result.fields, plan.fields)
  claim every field in result.fields {
    field.first_entry == first_unsent(unsent, field.id) and field.is_repeat == repeats.has(field.id)
  }

  fields = plan.fields.map(field => Field {
    ..field,
    first_entry: first_unsent(unsent, field.id),
    is_repeat: repeats.has(field.id),
  })

  waiting = plan.waiting
    .filter(each => not repeats.has(each.id))
    .map(each => renumbered(each, first_unsent(unsent, each.id)))
  Plan.new(plan.format, fields, waiting, plan.size, plan.total_value, plan.is_from_short_list)
}

// Whether two headers differ at most in how they number their entries and mark their repeats.
pub spec fn have_same_places(fields: [Field], others: [Field]) -> Bool {
  fields.size == others.size and every i, field in fields {
    field.id == others[i].id
      and field.offset == others[i].offset
      and field.size == others[i].size
      and field.entry_count == others[i].entry_count
  }
}

pub fn first_unsent(unsent: [Waiting], id: Id) -> Size {
  unsent.first_where(each => each.id == id).map(each => each.first_entry()) else 0
}

fn renumbered(waiting: Waiting, sent_before: Size) -> Waiting {
  if sent_before == 0 { return waiting }
  Waiting { id: waiting.id, part: :entries_from(sent_before + waiting.first_entry()) }
}
