// Plans a packet from all that an outbox offers, or from a short list if that's too much.

part proofs/offer

import ./due { fit_with_due }
import ./layout { left_over }
import ./memory { Question }
import ./needs {
  are_sound, check_links, few_are_counted, few_are_needed, fewer_need_fewer_states,
  header_of_part_is_legal, is_part, is_reached, narrowed, narrowed_is_part, narrowed_to,
  part_keeps_headers, part_keeps_problems,
}
import ./obstacle { find_obstacle }
import ./plan { Field, Plan }
import ./problem { Problem, max_options }
import ./request { Id, Request, enough_states, has_unique_ids }
import ./rules {
  Header, can_send, count_with_dependencies, has_id, has_legal_header, is_best_with, is_legal,
  is_offered, is_true_failure, is_true_failure_within, taken, value_of,
}

// How many waiting options a short list starts from.
const short_list_size = 8

// All that a packet's search depends on.
pub data Offer {
  // The packet's own options come first, and then the outbox's.
  request: Request,
  own_count: Size,

  // The waiting options. The due ones are in their turns, and the others as they were put in.
  due: List<Id>,
  not_due: List<Id>,
}

pub Offer is Question {
  spec fn can_be_asked(self) -> Bool { @is_well_formed() }
  fn answer(self) -> Plan fails Problem { @plan() }
}

pub fn Offer.plan(self) -> Plan fails Problem {
  proved require @is_well_formed()
  claim if succeeds { @is_answered_by(result) }
  claim if fails problem { @may_fail_with(problem) }

  // A short list is only a last resort.
  claim if fit_with_due(@request, @due) returns best {
    succeeds and result == best and not result.is_from_short_list
  }

  if @own_count > max_options { fail :too_many_options(@own_count) }
  proof first_due_is_taken(@due, @request)
  fit_with_due(@request, @due) catch problem {
    if problem is not :too_many_options(_) | :too_many_states(_) { fail problem }
    @plan_from_short_list(problem)
  }
}

// The limit is the one that the search of all the options reached.
fn Offer.plan_from_short_list(self, limit: Problem) -> Plan fails Problem {
  proved require @is_well_formed()
  proved require limit is :too_many_options(_) | :too_many_states(_),
    is_true_failure(@request, limit)
  claim if succeeds { @is_answered_by(result) }
  claim if fails problem { @may_fail_with(problem) }

  short = @short_list()
  proof short_list_is_small(self, short)

  // With nothing left out, the search would only give up again.
  if short.options.size == @request.options.size { fail limit }
  due = @due.filter(id => short.options.any(option => option.id == id))
  best = fit_with_due(short, due)
  proof header_of_part_is_legal(@request, short, best.fields, best.size)
  proof short_list_has_first_due(self, short, due, best.fields, best.size)
  waiting = left_over(@request.options, best.fields)
  Plan.new(best.format, best.fields, waiting, best.size, best.total_value, is_from_short_list: true)
}

// Returns the request with its own options, the first few waiting ones that aren't blocked, and all
// that those depend on.
fn Offer.short_list(self) -> Request fails Problem {
  proved require @is_well_formed()
  claim if succeeds { are_sound(@request.options) and result == @short_request() }
  claim if fails problem { @may_fail_with(problem) }

  check_links(@request.options)

  var first = List<Id>()
  order = @due + @not_due
  for done, id in order {
    invariant first == order[..done].filter(each => can_send(@request, [each])), first.size <= 8

    if first.size == short_list_size { break }
    proof few_are_needed(@request, @own_count, [id], @most_searched())
    if find_obstacle(@request, [id]) is none { first.push(id) }
  }

  prove first == @first_eight()
  narrowed(@request, @request.options[..@own_count].map(option => option.id) + first)
}
