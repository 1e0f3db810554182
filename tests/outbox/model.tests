// An outbox's rules, written as plainly as they can be. This shares no code with the package. Since
// headers may tie, it's shown each plan to judge, and then follows it.

import ../../headerfit { Option, Plan, Problem, Refusal, Request, Waiting, tcp }
import ../model { best_score_by_subsets, legal_score, problems_of, with_dependencies }

// An option's entries are removed as they go. One that has been sent is here as a repeat.
data Held {
  option: Option,
  patience: Int,

  // It gets a new number whenever it's put in or sends anything.
  turn: Int,
  times_left_out: Int = 0,
  entries_sent: Int = 0,
  is_repeat: Bool = false,

  // For the number of each entry that was put in later, the turns that had been missed by then.
  missed_before: Map<Int, List<Int>> = Map(),
}

pub data Model { held: List<Held> = [], turns: Int = 0 }

fn entries_of(option: Option) -> Int { option.entries?.values.size else 0 }

fn as_request(held: [Held]) -> Request {
  Request { format: tcp, options: held.map(each => each.option) }
}

pub fn Model.waiting(self) -> List<Waiting> {
  @held.filter(each => not each.is_repeat).map(each => Waiting {
    id: each.option.id,
    part: if each.entries_sent == 0 { :whole } else { :entries_from(each.entries_sent) },
  })
}

pub fn Model.repeats(self) -> List<Int> {
  @held.filter(each => each.is_repeat).map(each => each.option.id).sorted()
}

fn Model.tidy(edit self) {
  needed = with_dependencies(as_request(@held), @waiting().map(each => each.id))
  @held.retain(each => needed.has(each.option.id))
}

// Returns every reason to refuse the option, and puts it in if there's none.
pub fn Model.put(edit self, option: Option, patience: Int) -> List<Refusal> {
  id = option.id
  var held = @held.filter(each => each.option.id != id), reasons = List<Refusal>()
  @turns += 1
  held.push(Held { option, patience, turn: @turns })
  if option.is_required { reasons.push(:required(id)) }
  if @waiting().any(each => each.id == id) { reasons.push(:already_waiting(id)) }
  if held.size > 64 { reasons.push(:full(id)) }
  if problems_of(as_request(held)).has(:dependency_cycle(id)) {
    reasons.push(:dependency_cycle(id))
  }

  if reasons == [] { @held = held }
  @tidy()
  reasons
}

// Returns the number of the first new entry.
pub fn Model.put_entries(edit self, id: Int, values: [u32]) -> Int fails Refusal {
  missed = @held.filter(each => each.times_left_out > each.patience).map(each => each.turn)
  for edit each in @held {
    if each.option.id != id or each.is_repeat { continue }
    edit entries = each.option.entries else fail :no_entry_size(id)
    for value in values {
      each.missed_before[each.entries_sent + entries.values.size] = missed
      entries.values.push(value)
    }

    return each.entries_sent + entries.values.size - values.size
  }

  fail :not_waiting(id)
}

pub fn Model.withdraw(edit self, id: Int) -> Waiting? {
  unsent = @waiting().filter(each => each.id == id).first()
  @held.retain(each => each.is_repeat or each.option.id != id)
  @tidy()
  unsent
}

// Returns the request with the outbox's options, of which these are required.
pub fn Model.joined(self, request: Request, required: [Int]) -> Request {
  var whole = request
  for each in @held {
    var option = Option { ..each.option, is_required: required.has(each.option.id) }
    if each.is_repeat { option.value = 0 }
    if edit option.entries is some(entries) and entries.values.size > 0 and entries.minimum == 0 {
      entries.minimum = 1
    }

    whole.options.push(option)
  }

  whole
}

// Returns the problems that a request may fail with, which are none if it has a legal header.
pub fn failures_of(request: Request) -> List<Problem> {
  count = request.options.size
  failures_but_for_count(request) + if count > 64 { [:too_many_options(count)] } else { [] }
}

pub fn failures_but_for_count(request: Request) -> List<Problem> {
  problems = problems_of(request).filter(problem => problem is not :too_many_options(_))
  if problems == [] and best_score_by_subsets(request) is none { [:no_room] } else { problems }
}

fn Held.gives_way_to(self, other: Held) -> Bool {
  @entries_sent > 0 and @missed_before.get(@entries_sent) is some(missed) and missed.has(other.turn)
}

// Each turn goes to the first option that gives way to none of those that are left.
fn Model.due_in_turn(self) -> List<Held> {
  var left = @held.filter(each => not each.is_repeat and each.times_left_out >= each.patience)
  var order = List<Held>()
  while left.find_where(each => not left.any(other => each.gives_way_to(other))) is some(at) {
    order.push(left.remove(at))
  }

  expect left.is_empty()
  order
}

// Returns the outbox as it would be if it offered only its short list.
pub fn Model.shortened(self, request: Request) -> Model {
  due = @due_in_turn().map(each => each.option.id)
  others = @waiting().map(each => each.id).filter(id => not due.has(id))
  unblocked = (due + others).filter(id => failures_but_for_count(@joined(request, [id])) == [])
  first = request.options.map(option => option.id) + unblocked.first_items(8)
  listed = with_dependencies(@joined(request, []), first)
  Model { ..self, held: @held.filter(each => listed.has(each.option.id)) }
}

// Requires each due option that's offered, if it can go with those before it.
fn Model.with_due(self, offering: Model, request: Request) -> Request {
  var taken = List<Int>()
  for each in @due_in_turn().filter(each => offering.held.has(each)) {
    if failures_of(offering.joined(request, taken + [each.option.id])) == [] {
      taken.push(each.option.id)
    }
  }

  offering.joined(request, taken)
}

pub fn Model.expect_packet(edit self, request: Request, plan: Plan) {
  whole = @with_due(if plan.is_from_short_list { @shortened(request) } else { self }, request)
  expect failures_but_for_count(@joined(request, [])) == []
  expect failures_of(whole) == [] and legal_score(whole, plan) == best_score_by_subsets(whole)

  var own_waiting = List<Waiting>()
  for option in request.options {
    field = plan.fields.first_where(field => field.id == option.id) else {
      own_waiting.push(Waiting { id: option.id })
      continue
    }

    expect field.first_entry == 0 and not field.is_repeat
    if field.entry_count < entries_of(option) {
      own_waiting.push(Waiting { id: option.id, part: :entries_from(field.entry_count) })
    }
  }

  var finished = List<Int>()
  for edit each in @held {
    field = plan.fields.first_where(field => field.id == each.option.id) else {
      each.times_left_out += 1
      continue
    }

    expect field.first_entry == each.entries_sent and field.is_repeat == each.is_repeat
    each.is_repeat = entries_of(each.option) == 0
    each.times_left_out = 0
    @turns += 1
    each.turn = @turns
    each.entries_sent += field.entry_count
    if edit each.option.entries is some(entries) {
      entries.values.remove_range(0, field.entry_count)
    }

    if not each.is_repeat and entries_of(each.option) == 0 { finished.push(field.id) }
  }

  @held.retain(each => not finished.has(each.option.id))
  @tidy()
  expect plan.waiting == own_waiting + @waiting()
}
