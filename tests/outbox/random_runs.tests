// Random runs of calls on an outbox, compared with a model or watched for harm.

import random { Rng }
import ../../headerfit { Alignment, Entries, Field, Format, Option, Outbox, Request, Waiting }
import ../helpers { numbers }
import ./model { Model, failures_but_for_count, failures_of }
import ../samples { random_request }

const id_count = 7

// Its links are to any of the ids, so they may make a cycle, or be to a packet's own options.
fn random_option(edit rng: Rng) -> Option {
  var option = random_request(edit rng, 1, 0).options[0]
  option.id = rng.below(id_count)
  option.is_required = rng.chance(0.05)
  option.depends_on = List.filled_by(rng.below(5) / 2, _ => rng.below(id_count))
  option.excludes = List.filled_by(rng.below(5) / 4, _ => rng.below(id_count + 2))
  option
}

// Its options' ids are mostly above those that are put in.
fn random_packet(edit rng: Rng) -> Request {
  var request = random_request(edit rng, rng.below(3), 24)
  if rng.chance(0.3) { request.format.max_option_size = rng.below(16) }
  for edit option in request.options {
    option.id = if rng.chance(0.1) { rng.below(id_count) } else { option.id + id_count }
    option.is_required = rng.chance(0.4)
    option.depends_on = List.filled_by(rng.below(8) / 7, _ => rng.below(id_count))
  }

  request
}

fn put_in_both(edit outbox: Outbox, edit model: Model, option: Option, patience: Size) {
  reasons = model.put(option, patience)
  outbox.put(option, patience) catch refusal {
    expect reasons.has(refusal)
    return
  }

  expect reasons == []
}

fn random_values(edit rng: Rng) -> List<u32> {
  List.filled_by(rng.below(5), _ => u32(rng.below(20)))
}

fn put_entries_in_both(edit outbox: Outbox, edit model: Model, id: Int, values: [u32]) {
  first = model.put_entries(id, values) catch refusal {
    expect outbox.put_entries(id, values) fails refusal
    return
  }

  expect outbox.put_entries(id, values) == first
}

fn send_from_both(edit outbox: Outbox, edit model: Model, request: Request) {
  whole = model.joined(request, [])
  plan = outbox.next_packet(request) catch problem {
    expect failures_but_for_count(whole).has(problem)
      or whole.options.size > 64
        and failures_of(model.shortened(request).joined(request, [])).has(problem)
    return
  }

  expect plan.is_from_short_list == (whole.options.size > 64)
  model.expect_packet(request, plan)
}

fn ask_both(outbox: Outbox, model: Model, request: Request) {
  failures = failures_but_for_count(model.joined(request, []))
  blocked = outbox.blocked(request) catch problem {
    expect failures.has(problem)
    return
  }

  ids = model.waiting().map(each => each.id)
  expect failures == []
  expect blocked.map(each => each.id)
    == ids.filter(id => failures_but_for_count(model.joined(request, [id])) != [])
  expect blocked.all(
    each => failures_but_for_count(model.joined(request, [each.id])).has(each.problem)
  )
}

test "an outbox agrees with a plain model" (seed: u64) {
  set_time_limit(120s)
  var rng = random.new(seed), outbox = Outbox.new(capacity: 3), model = Model {}
  requests = List.filled_by(4, _ => random_packet(edit rng))
  for _ in 0..120 {
    (request, id) = (requests[rng.below(requests.size)], rng.below(id_count))
    match rng.below(15) {
      0..=4 => put_in_both(edit outbox, edit model, random_option(edit rng), rng.below(4))
      5 => expect outbox.withdraw(id) == model.withdraw(id)
      6 => ask_both(outbox, model, request)
      7..=11 => put_entries_in_both(edit outbox, edit model, id, random_values(edit rng))
      else => send_from_both(edit outbox, edit model, request)
    }

    expect outbox.waiting() == model.waiting() and outbox.repeats().sorted() == model.repeats()
  }
}

// Few of these fit at once, and they keep getting entries, so they often have to give way.
test "due options take the same turns as in the model" (seed: u64) {
  var rng = random.new(seed), outbox = Outbox.new(), model = Model {}
  for _ in 0..40 {
    entries = Entries { size: 3, values: random_values(edit rng), minimum: rng.below(3) }
    option = Option { id: rng.below(5), size: 1 + rng.below(7), entries }
    put_in_both(edit outbox, edit model, option, rng.below(3))
    for _ in 0..2 {
      put_entries_in_both(edit outbox, edit model, rng.below(5), random_values(edit rng))
    }

    request = Request { format: Format { room: 6 + rng.below(10) }, options: [] }
    send_from_both(edit outbox, edit model, request)
  }
}

// Puts in a small option with one of 16 ids, or gives one more entries.
fn crowd_both(edit outbox: Outbox, edit model: Model, edit rng: Rng) {
  var option = Option { ..random_option(edit rng), id: rng.below(16), size: 2 + rng.below(5) }
  option.depends_on = List.filled_by(rng.below(5) / 4, _ => rng.below(16))
  put_in_both(edit outbox, edit model, option, rng.below(6))
  put_entries_in_both(edit outbox, edit model, rng.below(16), random_values(edit rng))
}

fn small_packet(edit rng: Rng) -> Request {
  own = Option {
    id: 16 - rng.below(20) / 19,
    size: 1,
    is_required: rng.chance(0.5),
    depends_on: List.filled_by(rng.below(4) / 3, _ => rng.below(16)),
  }

  Request { format: Format { room: 6 + rng.below(4) }, options: [own] }
}

test "an outbox agrees with the model when a packet has too many options" (seed: u64) {
  set_time_limit(120s)
  var rng = random.new(seed), outbox = Outbox.new(), model = Model {}
  for _ in 0..5 {
    for _ in 0..12 { crowd_both(edit outbox, edit model, edit rng) }

    var request = small_packet(edit rng)
    for id in 100..150 + rng.below(7) { request.options.push(Option { id, size: 99 }) }
    ask_both(outbox, model, request)
    send_from_both(edit outbox, edit model, request)
  }
}

// The model can't tell when a search gives up, so it judges each plan by what that says of itself.
test "an outbox agrees with the model when a packet has too few states" (seed: u64) {
  set_time_limit(120s)
  var rng = random.new(seed), outbox = Outbox.new(), model = Model {}
  for _ in 0..10 {
    for _ in 0..8 { crowd_both(edit outbox, edit model, edit rng) }

    request = Request { ..small_packet(edit rng), max_states: u32(10 + rng.below(60)) }
    plan = outbox.next_packet(request) catch problem {
      expect problem == :too_many_states(request.max_states)
        or failures_of(model.joined(request, [])).has(problem)
      expect outbox.waiting() == model.waiting()
      continue
    }

    model.expect_packet(request, plan)
  }
}

// This and the next three tests look only for the harm, and know nothing of how options are chosen.
test "nothing starves, though more valuable options keep coming" (seed: u64) {
  var rng = random.new(seed), outbox = Outbox.new()
  request = random_packet(edit rng)
  for _ in 0..10 {
    outbox.put(random_option(edit rng), rng.below(4)) catch _ {}
  }

  // An option needs at most 4 packets, and sits out at most 3 before each.
  for round in 0..id_count * 4 * 4 {
    size = 1 + rng.below(max(request.format.room, 1))
    _ = outbox.withdraw(100 + round - 5)
    outbox.put(Option { id: 100 + round, size, value: u32.max_value() }, rng.below(2))
    _ = outbox.next_packet(request) catch _ { return }
  }

  blocked = outbox.blocked(request) catch _ { return }
  expect outbox.waiting().all(each => each.id >= 100 or blocked.any(other => other.id == each.id))
}

test "nothing starves, though every option keeps getting more valuable entries" (seed: u64) {
  var rng = random.new(seed), outbox = Outbox.new()
  request = Request { format: Format { room: 8 + rng.below(8) }, options: [] }
  for id in 0..id_count {
    entries = Entries {
      size: 1 + rng.below(4),
      values: random_values(edit rng),
      minimum: rng.below(3),
    }

    option = Option {
      id,
      size: 1 + rng.below(10),
      entries: if rng.chance(0.7) { entries } else { none },
    }

    outbox.put(option, rng.below(4))
  }

  // At the start of each round, this notes where each option has got to. None may stay there.
  for _ in 0..3 {
    var stuck = outbox.waiting()
    for _ in 0..200 {
      for id in 0..id_count {
        _ = outbox.put_entries(
          id,
          List.filled(max(12 - unsent_count(edit outbox, id), 0), u32.max_value()),
        ) catch _ {}
      }

      waiting = outbox.next_packet(request).waiting
      stuck.retain(each => waiting.has(each))
    }

    blocked = outbox.blocked(request)
    expect stuck.all(each => blocked.any(other => other.id == each.id))
  }
}

fn unsent_count(edit outbox: Outbox, id: Int) -> Int {
  unsent = outbox.waiting().first_where(each => each.id == id) else return 0
  outbox.put_entries(id, []) - unsent.first_entry()
}

// These waste a byte each and are worth about the same, so the best of many are hard to find. The
// states are enough for any eleven: the packet's own, eight more, and the two that others depend
// on.
test "an outbox empties, however many options it holds" (seed: u64) {
  set_time_limit(120s)
  var rng = random.new(seed), outbox = Outbox.new(), unsent = List<(Int, Int)>()
  for id in 0..64 - rng.below(2) * rng.below(40) {
    values = List.filled(if id < 2 { 0 } else { rng.below(3) }, u32(10))
    option = Option {
      id,
      size: 1,
      value: u32(10 + rng.below(10)),
      entries: Entries { size: 2, values, minimum: 0 },
      alignment: Alignment { multiple: 2 },
      depends_on: if id >= 2 and rng.chance(0.3) { [rng.below(2)] } else { [] },
    }

    outbox.put(option, rng.below(12))
    for number in 0..max(values.size, 1) { unsent.push((id, number)) }
  }

  own = Option { id: 99, size: 2, is_required: true }
  request = Request { format: Format { room: 20 }, options: [own], max_states: (20 + 1 + 11) << 11 }
  while not unsent.is_empty() {
    expect outbox.blocked(request) == []
    sent =
      outbox.next_packet(request).fields.filter(field => field.id != 99 and not field.is_repeat)
    expect sent != []
    for field in sent {
      for number in field.first_entry..field.first_entry + max(field.entry_count, 1) {
        unsent.remove(unsent.find((field.id, number)) else panic("an entry was sent twice"))
      }
    }
  }

  expect outbox.waiting() == []
}

test "each option and entry is sent once, is withdrawn, or still waits" (seed: u64) {
  var rng = random.new(seed), outbox = Outbox.new()
  options =
    random_request(edit rng, 10, 0).options.map(each => Option { ..each, is_required: false })
  var fields = List<Field>(), withdrawn = List<Waiting>()
  var counts = Map.of(options, option => (option.id, option.entries?.values.size else 0))
  for option in options {
    outbox.put(option, rng.below(3))
    for _ in 0..3 {
      (id, values) = (rng.below(10), random_values(edit rng))
      first = outbox.put_entries(id, values) catch _ { continue }
      expect first == counts.get(id)
      counts[id] = first + values.size
    }

    if rng.chance(0.2) and outbox.withdraw(rng.below(10)) is some(unsent) { withdrawn.push(unsent) }
    for _ in 0..rng.below(3) {
      format = Format { room: rng.below(24) }
      fields.extend(outbox.next_packet(Request { format, options: [] }).fields)
    }
  }

  for option in options {
    sent = fields.filter(field => field.id == option.id)
    unsent = (withdrawn + outbox.waiting()).filter(each => each.id == option.id)
    count = counts.get(option.id) else panic("every option was counted")
    if count == 0 {
      expect sent.count(field => not field.is_repeat) + unsent.size == 1
      expect sent.first().map(field => field.is_repeat) != true
      continue
    }

    expect sent.all(field => field.entry_count > 0 and not field.is_repeat)
    gone =
      sent.flat_map(field => numbers(field.first_entry, field.first_entry + field.entry_count - 1))
    left = unsent.flat_map(each => numbers(each.first_entry(), count - 1))
    expect gone + left == numbers(0, count - 1)
  }
}
