// A finished arrangement: where each option goes, and what's left for another packet.

import ./filler { Filler }
import ./request { Format, Id }

// An option's place in the header. The offset counts from the first byte of the options.
pub data Field {
  id: Id,
  offset: Size,
  size: Size,
  entry_count: Size = 0,

  // The number of the first entry that it carries. That's 0 unless an outbox has sent earlier ones.
  first_entry: Size = 0,

  // Whether an outbox has sent this option before, and kept it for another that depends on it.
  is_repeat: Bool = false,
}

// What has to wait for another packet: all of an option, or its entries from some index on.
pub data Waiting { id: Id, part: Part = :whole }
pub type Part = whole | entries_from(Size)

internal fn Waiting.from_entry(id: Id, first: Size) -> Waiting {
  Waiting { id, part: if first == 0 { :whole } else { :entries_from(first) } }
}

// The number of the first entry that waits.
pub fn Waiting.first_entry(self) -> Size {
  match @part {
    :whole => 0
    :entries_from(first) => first
  }
}

pub type Plan {
  pub readonly format: Format,

  // These are in the order of their offsets.
  pub readonly fields: List<Field>,

  // These are in the order in which they were offered.
  pub readonly waiting: List<Waiting>,

  // How many bytes the options take, with all their filler.
  pub readonly size: Size,
  pub readonly total_value: Int,

  // Whether an outbox offered only some of its options, so that a better header may exist.
  pub readonly is_from_short_list: Bool = false,
}
  claim are_apart(@fields, @size)
  claim (@format.start + @size) % @format.word_size == 0

pub Plan is Equal

internal fn Plan.new(
  format: Format,
  take fields: List<Field>,
  take waiting: List<Waiting>,
  size: Size,
  total_value: Int,
  is_from_short_list: Bool = false,
) -> Plan {
  proved require are_apart(fields, size), (format.start + size) % format.word_size == 0

  Plan { format, fields, waiting, size, total_value, is_from_short_list }
}

// Writes the options and their filler in the first `size` bytes of `out`. It calls `fill` for each
// field in order, with just that field's bytes, which start as zeros.
pub fn Plan.write<E>(self, edit out: [u8], fill: fn(Field, edit [u8]) fails E) fails E {
  require out.size >= @size

  claim out[@size..] == (old out)[@size..]

  // Each field is filled once, in order, and keeps what `fill` left in it.
  claim before fill_field(field, bytes, _) {
    @fields.get(fill_field.calls.size) == field
      and bytes.size == field.size
      and every byte in bytes { byte == 0 }
  }

  claim if succeeds { fill_field.calls.size == @fields.size }
  claim every fill_field(field, bytes, _) returned _ { appears_at(out, bytes, field.offset) }

  // All the other bytes are filler.
  claim if succeeds {
    has_filler_before(@fields, out, @format.filler)
      and @format.filler.fills(out[end_of(@fields)..@size], :at_end)
  }

  edit header = out[..@size]
  header.fill(0)
  var end: Size = 0
  for field in @fields {
    invariant every at in end..@size { header[at] == 0 }
    invariant every fill_field(filled, bytes, _) returned _ {
      filled.offset + bytes.size <= end and appears_at(header, bytes, filled.offset)
    }

    @format.filler.write(edit header[end..field.offset], :before_option)
    end = field.offset + field.size
    fill_field(field, edit header[field.offset..end], fill)
  }

  @format.filler.write(edit header[end..], :at_end)
}

// A claim can't name the calls of a parameter, so `write` makes them all through this.
inline fn fill_field<E>(field: Field, edit bytes: [u8], fill: fn(Field, edit [u8]) fails E)
    fails E {
  fill(field, edit bytes)
}

pub spec fn end_of(fields: [Field]) -> Int {
  if fields.last() is some(last) { last.offset + last.size } else { 0 }
}

// Whether there's only filler between each field and the one before it.
spec fn has_filler_before(fields: [Field], header: [u8], filler: Filler) -> Bool {
  every i, field in fields {
    start = end_of(fields[..i])
    start <= field.offset <= header.size
      and filler.fills(header[start..field.offset], :before_option)
  }
}

// Whether each field ends before the next one starts, and the last one by `end`.
pub spec fn are_apart(fields: [Field], end: Int) -> Bool {
  every i, field in fields {
    field.offset + field.size <= end
      and every j in 0..i { fields[j].offset + fields[j].size <= field.offset }
  }
}
