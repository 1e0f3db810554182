// Holds options from one packet to the next, until they're sent or withdrawn.

part proofs/outbox

import ./due { fit_with_due }
import ./memory { Memory, Outcome }
import ./needs { check_links, few_are_needed }
import ./numbering { continued, have_same_places }
import ./obstacle { check_no_obstacle, find_obstacle }
import ./offer { Offer, has_first_due }
import ./plan { Field, Plan, Waiting }
import ./problem { Problem, Refusal, max_options }
import ./queued { Queued, Time }
import ./request { Id, Option, Request, has_unique_ids }
import ./requiring { problems_leave_no_header }
import ./rules {
  can_send, count_with_dependencies, has_id, has_problem, is_legal, is_offered,
  is_true_failure_within, with_required,
}
import ./trim { are_alike, is_trimmed, trimmed, trimming_changes_nothing }
import ./turns { are_turns, turns }

// A waiting option that no legal header has, with the problem that requiring it would give.
pub data Blocked { id: Id, problem: Problem }

pub type Outbox {
  // These are in the order in which they were put in.
  queue: List<Queued> = [],

  // The repeats, which have been sent, but which a waiting option depends on.
  repeat_options: List<Option> = [],
  now: Time = 0,
  memory: Memory<Offer>,

  // How many packets it had to search for.
  pub readonly searches: Size = 0,
}
  claim @queue.size + @repeat_options.size <= 64
  claim are_different(@queue), are_in_order(@queue), has_unique_ids(@repeat_options)
  claim every queued in @queue { not is_offered(@repeat_options, queued.option.id) }
  claim every queued in @queue { queued.is_well_formed() and queued.is_dated_by(@now) }
  claim every queued in @queue { not queued.option.is_required }
  claim every repeat in @repeat_options {
    not repeat.is_required and repeat.value == 0 and repeat.entries_offered() == 0
  }
  claim every entry in @memory.outcomes.entries { is_right_for(entry.value, entry.key) }

  // However long a backlog is, a remembered packet has at most one entry of it that couldn't fit.
  claim every entry in @memory.outcomes.entries { has_few_entries(entry.key.request) }

// The capacity is how many different packets it remembers.
pub fn Outbox.new(capacity: Size = 64) -> Outbox {
  require capacity >= 1

  Outbox { memory: Memory.new(capacity) }
}

// Adds an option. Its patience is how many packets may leave it out before it's due.
pub fn Outbox.put(edit self, take option: Option, patience: Size) fails Refusal {
  claim if succeeds {
    @queue.last() is some(last)
      and last.is_new(option, patience, @now)
      and @queue == old @queue + [last]
      and not (old self).is_waiting(option.id)
      and every repeat in @repeat_options {
        (old @repeat_options).has(repeat) and repeat.id != option.id
      }
  }

  claim if fails { identical(self, old self) }
  claim if fails :full(_) {
    @queue.size + @repeat_options.size == 64 and not is_offered(@repeat_options, option.id)
  }

  id = option.id
  if option.is_required { fail :required(id) }
  if @position(id) is not none { fail :already_waiting(id) }
  if @with_dependencies(option.depends_on).has(id) { fail :dependency_cycle(id) }
  if @queue.size + @repeat_options.count(repeat => repeat.id != id) >= max_options {
    fail :full(id)
  }

  @repeat_options.retain(repeat => repeat.id != id)
  @queue.push(Queued.new(option, patience, @now))
  @drop_unneeded_repeats()
}

// Gives a waiting option more entries, after its last one. Returns the number of the first of them,
// or with no values, the number that would be next.
pub fn Outbox.put_entries(edit self, id: Id, values: [u32]) -> Size fails Refusal {
  claim @queue.size == old @queue.size
    and @repeat_options == old @repeat_options
    and @now == old @now
  claim every i, was in old @queue {
    if was.option.id != id {
      @queue[i] == was
    } else if was.option.entries is none {
      fails :no_entry_size(id)
    } else {
      succeeds and @queue[i].is_extended(was, values, @now) and result == was.next_entry()
    }
  }

  claim if not (old self).is_waiting(id) { fails :not_waiting(id) }
  claim if fails or values.is_empty() { identical(self, old self) }

  at = @position(id) else fail :not_waiting(id)
  @queue[at].add_entries(values, @now)
}

// Returns what hasn't been sent, in the order in which it was put in.
pub fn Outbox.waiting(self) -> List<Waiting> { @queue.map(queued => queued.unsent()) }

// Returns the options that have been sent and may go again, so their data is still needed.
pub fn Outbox.repeats(self) -> List<Id> { @repeat_options.map(repeat => repeat.id) }

// Takes an option out and returns what of it was unsent, or returns none if it isn't waiting.
pub fn Outbox.withdraw(edit self, id: Id) -> Waiting? {
  claim @queue == (old @queue).filter(queued => queued.option.id != id)
  claim every repeat in @repeat_options { (old @repeat_options).has(repeat) }
  claim match result {
    some(unsent) => unsent.id == id and any queued in old @queue {
      queued.option.id == id and queued.first_entry == unsent.first_entry()
    }
    none => not (old self).is_waiting(id)
  }

  at = try @position(id)
  withdrawn = @queue.remove(at)
  @drop_unneeded_repeats()
  withdrawn.unsent()
}

// Returns the best header for the request's options and the outbox's together, with the due ones
// that can go. If those are too many, or the best is too hard to find, it uses a short list of the
// outbox's, and the plan says so. What's in it counts as sent, and leaves the outbox.
pub fn Outbox.next_packet(edit self, request: Request) -> Plan fails Problem {
  spec offered = (old self).added_to(request)

  claim if succeeds { (old self).offer(request).is_answered_by(result) }

  // A short list is only used if the search of all the options fails.
  claim if fit_with_due(offered, (old self).due()) returns _ {
    succeeds and not result.is_from_short_list
  }

  // What's sent goes on from where it had got to, and the rest still waits, in the same order.
  claim if succeeds {
    every queued in old @queue {
      every field in result.fields {
        if field.id == queued.option.id { queued.is_continued_by(field) }
      }
    }
  }

  claim if succeeds {
    @queue == (old @queue).filter_map(queued => queued.after(result.fields, old @now))
  }

  claim @now == old @now + if succeeds { 1 } else { 0 }

  claim if succeeds {
    every field in result.fields { field.is_repeat == is_offered(old @repeat_options, field.id) }
  }

  claim if succeeds {
    every repeat in @repeat_options {
      (old @repeat_options).has(repeat)
        or (old self).is_waiting(repeat.id) and has_id(result.fields, repeat.id)
    }
  }

  // A due option that isn't blocked only ever gives way to one that was put in before it, unless
  // all its unsent entries were put in later than it was.
  claim if succeeds {
    every i, queued in old @queue {
      if queued.patience_left == 0
          and can_send(offered, [queued.option.id])
          and queued.waiting_since() == queued.put_at {
        any j in 0..=i { has_id(result.fields, (old @queue)[j].option.id) }
      }
    }
  }

  // Once it has been passed over, nothing that's put in afterward keeps it waiting.
  claim if succeeds {
    every queued in old @queue {
      if queued.passed_over_at is some(time) and can_send(offered, [queued.option.id]) {
        any sent in old @queue {
          has_id(result.fields, sent.option.id) and sent.waiting_since() <= time
        }
      }
    }
  }

  // Nothing in `offered` is required for being due, so that's never the reason. However many
  // options wait, only eight count toward a limit, besides those that something depends on.
  claim if fails problem {
    count = count_with_dependencies(offered.options, request.options.size) + 8
    is_true_failure_within(offered, count, problem)
      and @queue == old @queue
      and @repeat_options == old @repeat_options
  }

  offer = @offer(request)
  best = @memory.outcome(offer, edit @searches).into_plan()
  plan = continued(best, @waiting(), @repeats())
  proof marks_keep_answer(offer, best, plan)
  proof fields_continue(self, request, offer.request, plan.fields, plan.size)
  proof turns_are_fair(self, turns(@queue), offer.due, offer.request, plan.fields)
  @record_packet(plan.fields)
  plan
}

// Returns the waiting options that can't go beside the request's required ones, in the order in
// which they were put in. It fails if no header is legal, or if it reaches a limit in finding that
// out. One that needs more than 64 options can't be searched for, and is only listed if its problem
// shows without a search.
pub fn Outbox.blocked(self, request: Request) -> List<Blocked> fails Problem {
  spec offered = @added_to(request)

  // Only one waiting option counts toward a limit, besides those that something depends on.
  spec count = count_with_dependencies(offered.options, request.options.size) + 1

  // It lists just the waiting options that no legal header has, unless one might need over 64.
  claim if succeeds and min(count, offered.options.size) <= 64 {
    result.map(each => each.id)
      == @queue.map(queued => queued.option.id).filter(id => not can_send(offered, [id]))
  }

  // It never lists any other, and gives each a problem that it has.
  claim if succeeds {
    every each in result {
      @is_waiting(each.id)
        and not can_send(offered, [each.id])
        and (each.problem == :no_room
          or has_problem(with_required(offered.options, [each.id]), each.problem))
    }
  }

  claim if succeeds {
    can_send(offered, []) and request.options.size <= 64 and every problem: Problem {
      problem is :too_many_options(_) or not has_problem(offered.options, problem)
    }
  }

  claim if fails problem { is_true_failure_within(offered, count, problem) }

  combined = @added_to(request)
  if request.options.size > max_options { fail :too_many_options(request.options.size) }
  check_links(combined.options)
  proof few_are_needed(combined, request.options.size, [], count)
  check_no_obstacle(combined)
  proof problems_leave_no_header(combined)

  var blocked = List<Blocked>()
  for done, queued in @queue {
    invariant if min(count, offered.options.size) <= 64 {
      blocked.map(each => each.id)
        == @queue[..done].map(each => each.option.id).filter(id => not can_send(combined, [id]))
    }

    id = queued.option.id
    proof few_are_needed(combined, request.options.size, [id], count)
    found = find_obstacle(combined, [id]) catch :too_many_options(_) { none }
    if found is some(problem) { blocked.push(Blocked { id, problem }) }
  }

  blocked
}

fn Outbox.record_packet(edit self, fields: [Field]) {
  claim @queue == (old @queue).filter_map(queued => queued.after(fields, old @now)),
    @now == old @now + 1
  claim every repeat in @repeat_options {
    (old @repeat_options).has(repeat)
      or (old self).is_waiting(repeat.id) and has_id(fields, repeat.id)
  }

  proof none_is_held_twice(@queue, fields, @now)
  @repeat_options.append(@queue.filter_map(queued => queued.repeat_after(fields)))

  // Each option is moved, since `filter_map` would copy its entries.
  queue = replace(edit @queue, [])
  @queue.reserve(queue.size)
  for done, queued in take queue {
    invariant @queue == (old @queue)[..done].filter_map(each => each.after(fields, old @now))

    if queued.after(fields, @now) is some(later) { @queue.push(later) }
  }

  @now += 1
  @drop_unneeded_repeats()
}

fn Outbox.offer(self, request: Request) -> Offer {
  claim result.request == @added_to(request), result.own_count == request.options.size
  claim result.due == @due()
  claim result.not_due == @queue.filter(each => each.patience_left > 0).map(each => each.option.id)

  not_due = @queue.filter_map(queued => if queued.is_due() { none } else { queued.option.id })
  Offer { request: @added_to(request), own_count: request.options.size, due: @due(), not_due }
}

fn Outbox.added_to(self, request: Request) -> Request {
  claim @is_added(request, result), has_few_entries(result)

  // Leaving out the entries that couldn't fit changes no answer.
  claim every untrimmed: Request {
    if untrimmed.format == request.format
        and untrimmed.options
          == request.options + @queue.map(queued => queued.untrimmed_offer()) + @repeat_options {
      are_alike(result, untrimmed)
    }
  } by {
    trimming_changes_nothing(result, untrimmed)
  }

  format = request.format
  own = request.options.map(option => trimmed(option, option.entry_values(), format))
  options = own + @queue.map(queued => queued.offered(format)) + @repeat_options
  Request { format, options, max_states: request.max_states }
}

fn Outbox.due(self) -> List<Id> {
  claim are_ids_at(result, @queue, turns(@queue))

  turns(@queue).map(at => @queue[at].option.id)
}

fn Outbox.drop_unneeded_repeats(edit self) {
  claim @queue == old @queue,
    @now == old @now,
    every repeat in @repeat_options { (old @repeat_options).has(repeat) }

  if @repeat_options.is_empty() { return }
  needed = @with_dependencies(@queue.flat_map(queued => copy queued.option.depends_on))
  @repeat_options.retain(repeat => needed.has(repeat.id))
}

fn Outbox.position(self, id: Id) -> Int? { @queue.find_where(queued => queued.option.id == id) }

// Returns these ids, with all that they depend on through the options that are here.
fn Outbox.with_dependencies(self, take ids: List<Id>) -> Set<Id> {
  needs.with_dependencies(ids, proof_only(@held()), id => @dependencies_of(id))
}

fn Outbox.dependencies_of(self, id: Id) -> [Id] {
  at = @position(id) else return needs.dependencies_of(@repeat_options, id)
  @queue[at].option.depends_on
}
