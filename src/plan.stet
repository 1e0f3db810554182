// A finished arrangement: where each option goes, and what's left for another packet.

import ./filler { Filler }
import ./request { Format, Id, Option, Request, has_unique_ids }
import ./rules { is_accounted_for, is_place_for, is_unsent, value_of, waits_in_order, waits_once }

// An option's place in the header. The offset counts from the first byte of the options.
pub data Field {
  id: Id,
  offset: Size,
  size: Size,
  entry_count: Size = 0,

  // The number of the first entry that it carries. That's 0 unless an outbox has sent earlier ones.
  first_entry: Size = 0,

  // Whether an outbox has sent this option before, and kept it for another that depends on it.
  is_repeat: Bool = false,
}

// What has to wait for another packet: all of an option, or its entries from some index on.
pub data Waiting { id: Id, part: Part = :whole }
pub type Part = whole | entries_from(Size)

internal fn Waiting.from_entry(id: Id, first: Size) -> Waiting {
  Waiting { id, part: if first == 0 { :whole } else { :entries_from(first) } }
}

// The number of the first entry that waits.
pub fn Waiting.first_entry(self) -> Size {
  match @part {
    :whole => 0
    :entries_from(first) => first
  }
}

pub type Plan {
  pub readonly format: Format,

  // These are in the order of their offsets.
  pub readonly fields: List<Field>,

  // These are in the order in which they were offered.
  pub readonly waiting: List<Waiting>,

  // How many bytes the options take, with all their filler.
  pub readonly size: Size,
  pub readonly total_value: Int,

  // Whether an outbox offered only some of its options, so that a better header may exist.
  pub readonly is_from_short_list: Bool = false,
}
  claim are_apart(@fields, @size)
  claim (@format.start + @size) % @format.word_size == 0

pub Plan is Equal

// Writes the options and their filler in the first `size` bytes of `out`. It calls `fill` for each
// field in order, with just that field's bytes, which start as zeros.
pub fn Plan.write<E>(self, edit out: [u8], fill: fn(Field, edit [u8]) fails E) fails E {
  require out.size >= @size

  claim out[@size..] == (old out)[@size..]

  // Each field is filled once, in order, and keeps what `fill` left in it.
  claim before fill_field(field, bytes, _) {
    @fields.get(fill_field.calls.size) == field
      and bytes.size == field.size
      and every byte in bytes { byte == 0 }
  }

  claim if succeeds { fill_field.calls.size == @fields.size }
  claim every fill_field(field, bytes, _) returned _ { appears_at(out, bytes, field.offset) }

  // All the other bytes are filler.
  claim if succeeds {
    has_filler_before(@fields, out, @format.filler)
      and @format.filler.fills(out[end_of(@fields)..@size], :at_end)
  }

  edit header = out[..@size]
  header.fill(0)
  var end: Size = 0
  for field in @fields {
    invariant every at in end..@size { header[at] == 0 }
    invariant every fill_field(filled, bytes, _) returned _ {
      filled.offset + bytes.size <= end and appears_at(header, bytes, filled.offset)
    }

    @format.filler.write(edit header[end..field.offset], :before_option)
    end = field.offset + field.size
    fill_field(field, edit header[field.offset..end], fill)
  }

  @format.filler.write(edit header[end..], :at_end)
}

// A claim can't name the calls of a parameter, so `write` makes them all through this.
inline fn fill_field<E>(field: Field, edit bytes: [u8], fill: fn(Field, edit [u8]) fails E)
    fails E {
  fill(field, edit bytes)
}

pub spec fn end_of(fields: [Field]) -> Int {
  if fields.last() is some(last) { last.offset + last.size } else { 0 }
}

// Whether there's only filler between each field and the one before it.
spec fn has_filler_before(fields: [Field], header: [u8], filler: Filler) -> Bool {
  every i, field in fields {
    start = end_of(fields[..i])
    start <= field.offset <= header.size
      and filler.fills(header[start..field.offset], :before_option)
  }
}

// Whether each field ends before the next one starts, and the last one by `end`.
pub spec fn are_apart(fields: [Field], end: Int) -> Bool {
  every i, field in fields {
    field.offset + field.size <= end
      and every j in 0..i { fields[j].offset + fields[j].size <= field.offset }
  }
}

// An option that was chosen, by its position in the request.
pub data Choice { index: Size, entry_count: Size = 0 }

// Puts the chosen options in the given order, each as early as its alignment allows.
pub fn lay_out(request: Request, choices: [Choice]) -> Plan {
  claim result.format == request.format and is_laid_out(request, choices, result.fields)
  claim result.size == request.format.whole_size(end_of(result.fields))
  claim not result.is_from_short_list
  claim every option in request.options { is_accounted_for(option, result.fields, result.waiting) }

  claim every each in result.waiting { is_unsent(each, request.options, result.fields) }
  claim if has_unique_ids(request.options) { waits_once(result.waiting) }
  claim waits_in_order(result.waiting, request.options)
  claim if has_unique_ids(request.options) {
    result.total_value == value_of(result.fields, request.options)
  }

  format = request.format
  var fields = List<Field>(), end: Size = 0, value = 0
  fields.reserve(choices.size)
  for choice in choices {
    invariant are_apart(fields, end), end == end_of(fields)
    invariant if has_unique_ids(request.options) { value == value_of(fields, request.options) }

    option = request.options[choice.index]
    offset = format.next_offset(option.alignment, end)
    size = option.size_with(choice.entry_count)
    fields.push(Field { id: option.id, offset, size, entry_count: choice.entry_count })
    end = offset + size
    value += option.value_with(choice.entry_count)
  }

  waiting = left_over(request.options, fields)
  Plan { format, fields, waiting, size: format.padded_size(end), total_value: value }
}

// Takes a plan for some of these options, and lists the others as waiting too.
pub fn from_short_list(plan: Plan, options: [Option]) -> Plan {
  Plan { ..plan, waiting: left_over(options, plan.fields), is_from_short_list: true }
}

// Takes a plan for what was still waiting after earlier packets, and gives its entries the numbers
// that they had at first. The options that those packets sent are marked as repeats, and don't
// wait.
pub fn continued(plan: Plan, unsent: [Waiting], sent: [Id]) -> Plan {
  claim result.format == plan.format and result.size == plan.size
  claim result.is_from_short_list == plan.is_from_short_list
  claim result.total_value == plan.total_value and have_same_places(result.fields, plan.fields)
  claim every field in result.fields {
    field.first_entry == first_unsent(unsent, field.id) and field.is_repeat == sent.has(field.id)
  }

  fields = plan.fields.map(field => Field {
    ..field,
    first_entry: first_unsent(unsent, field.id),
    is_repeat: sent.has(field.id),
  })

  waiting = plan.waiting
    .filter(each => not sent.has(each.id))
    .map(each => renumbered(each, first_unsent(unsent, each.id)))
  Plan { ..plan, fields, waiting }
}

// Whether two headers differ at most in how they number their entries and mark their repeats.
pub spec fn have_same_places(fields: [Field], others: [Field]) -> Bool {
  fields.size == others.size and every i, field in fields {
    field.id == others[i].id
      and field.offset == others[i].offset
      and field.size == others[i].size
      and field.entry_count == others[i].entry_count
  }
}

internal fn first_unsent(unsent: [Waiting], id: Id) -> Size {
  unsent.first_where(each => each.id == id).map(each => each.first_entry()) else 0
}

fn renumbered(waiting: Waiting, sent_before: Size) -> Waiting {
  if sent_before == 0 { return waiting }
  Waiting { id: waiting.id, part: :entries_from(sent_before + waiting.first_entry()) }
}

// Whether each field is its choice's, and starts as early as it can.
pub spec fn is_laid_out(request: Request, choices: [Choice], fields: [Field]) -> Bool {
  fields.size == choices.size and every i, field in fields {
    request.options.get(choices[i].index) is some(option)
      and is_place_for(field, option, request.format)
      and field.entry_count == choices[i].entry_count
      and field.offset == request.format.first_offset(option.alignment, end_of(fields[..i]))
  }
}

fn left_over(options: [Option], fields: [Field]) -> List<Waiting> {
  claim every option in options { is_accounted_for(option, fields, result) }
  claim every each in result { is_unsent(each, options, fields) }
  claim if has_unique_ids(options) { waits_once(result) }
  claim waits_in_order(result, options)

  var waiting = List<Waiting>()
  for done, option in options {
    invariant every each in waiting {
      any i in 0..done { options[i].id == each.id }
    }

    match fields.first_where(field => field.id == option.id) {
      none => waiting.push(Waiting { id: option.id })
      some(field) => if field.entry_count < option.entries_offered() {
        waiting.push(Waiting { id: option.id, part: :entries_from(field.entry_count) })
      }
    }
  }

  waiting
}
