// An option that's waiting in an outbox, and how far it has got.

import ./plan { Field, Waiting }
import ./problem { Refusal }
import ./request { Entries, Option }
import ./rules { has_id, has_no_repeats }

// An outbox tells the time by how many packets it has planned.
pub type Time = Size

pub data Queued {
  // This has only the entries that are unsent.
  option: Option,
  patience: Size,

  // How many more packets may leave it out before it's due.
  patience_left: Size,

  // The number of the first entry that's unsent.
  first_entry: Size = 0,
  put_at: Time,

  // When each of its last entries was put in. Any before those came with the option.
  added_at: List<Time> = [],

  // When a packet first left it out though it was due, since it last sent anything.
  passed_over_at: Time? = none,
} where first_entry == 0 or option.entries_offered() > 0

pub fn Queued.is_due(self) -> Bool { @patience_left == 0 }

// When its first unsent entry was put in, or when the option was, if it has sent nothing.
pub fn Queued.waiting_since(self) -> Time {
  claim if @first_entry == 0 or @added_at.size < @option.entries_offered() { result == @put_at }
  claim every i, time in @added_at {
    entries_before = @option.entries_offered() - (@added_at.size - i)
    if @first_entry > 0 and i == 0 and entries_before == 0 { result == time }
  }

  is_on_added_entries = @first_entry > 0 and @added_at.size == @option.entries_offered()
  if is_on_added_entries { @added_at[0] } else { @put_at }
}

// Whether the other option had been passed over before what this one would send next was put in.
pub fn Queued.gives_way_to(self, other: Queued) -> Bool {
  other.passed_over_at is some(time) and time < @waiting_since()
}

// Whether its times make sense, and none is in the future.
pub spec fn Queued.is_dated_by(self, now: Int) -> Bool {
  @put_at <= now
    and @added_at.size <= @option.entries_offered()
    and (every time in @added_at { time <= now })
    and if @passed_over_at is some(time) {
      @patience_left == 0 and @put_at <= time and @waiting_since() <= time and time < now
    }
}

pub fn Queued.unsent(self) -> Waiting { Waiting.from_entry(@option.id, @first_entry) }

// Adds entries after the last one, and returns the number of the first of them.
pub fn Queued.add_entries(edit self, values: [u32], now: Time) -> Size fails Refusal {
  first = @first_entry + @option.entries_offered()
  edit entries = @option.entries else fail :no_entry_size(@option.id)
  entries.values.extend(values)
  @added_at.grow_by(values.size, now)
  first
}

pub spec fn Queued.next_entry(self) -> Int { @first_entry + values_of(@option).size }

// Whether these entries follow the ones that it had, and nothing else has changed.
pub spec fn Queued.is_extended(self, was: Queued, values: [u32], now: Int) -> Bool {
  has_values(@option, was.option, values_of(was.option) + values)
    and @first_entry == was.first_entry
    and @patience == was.patience
    and @patience_left == was.patience_left
    and @put_at == was.put_at
    and @passed_over_at == was.passed_over_at
    and @added_at == was.added_at + values.map(_ => now)
}

// Returns the option as a packet is offered it. It can't go with none of the entries that it has
// left, since that would be sending it again for nothing.
pub fn Queued.offered(self) -> Option {
  claim @is_offered_as(result)

  entries = @option.entries else return @option
  minimum = if entries.values.is_empty() { entries.minimum } else { max(entries.minimum, 1) }
  Option { ..@option, entries: Entries { ..entries, minimum } }
}

pub spec fn Queued.is_offered_as(self, offer: Option) -> Bool {
  Option { ..offer, entries: @option.entries } == @option and match @option.entries {
    none => offer.entries is none
    some(all) => offer.entries is some(left)
      and left.size == all.size
      and left.values == all.values
      and left.minimum == max(all.minimum, min(left.values.size, 1))
  }
}

// Whether a field goes on from where the option had got to. It carries at least one entry if there
// are any, so the option can't be sent forever.
pub spec fn Queued.is_continued_by(self, field: Field) -> Bool {
  left = @option.entries_offered()
  not field.is_repeat
    and field.first_entry == @first_entry
    and min(left, 1) <= field.entry_count <= left
}

// Returns the option as it would be repeated, if a packet with these fields sends it and it has no
// entries.
pub fn Queued.repeat_after(self, fields: [Field]) -> Option? {
  is_sent = fields.any(field => field.id == @option.id)
  if is_sent and @option.entries_offered() == 0 { Option { ..@option, value: 0 } } else { none }
}

// Returns what still waits after a packet with these fields, or none if all of it has been sent.
pub fn Queued.after(self, fields: [Field], now: Time) -> Queued? {
  claim if result is some(later) {
    Option { ..later.option, entries: @option.entries } == @option
      and later.patience == @patience
      and later.put_at == @put_at
  }

  claim if result is some(later) and @is_dated_by(now) { later.is_dated_by(now + 1) }

  claim if not has_id(fields, @option.id) {
    result is some(later)
      and later.option == @option
      and later.first_entry == @first_entry
      and later.patience_left == max(@patience_left - 1, 0)
      and later.added_at == @added_at
      and if @patience_left == 0 { later.passed_over_at == (@passed_over_at else now) }
  }

  claim every field in fields {
    if field.id == @option.id and has_no_repeats(fields) {
      match result {
        some(later) => later.first_entry == @first_entry + field.entry_count
          and has_values(later.option, @option, values_of(@option)[field.entry_count..])
          and later.option.entries_offered() > 0
          and later.patience_left == @patience
          and later.added_at == @added_at.last_items(later.option.entries_offered())
          and later.passed_over_at is none
        none => field.entry_count >= @option.entries_offered()
      }
    }
  }

  field = fields.first_where(field => field.id == @option.id) else {
    if @is_due() {
      return Queued { ..self, passed_over_at: @passed_over_at else now }
    }

    return Queued { ..self, patience_left: @patience_left - 1 }
  }

  entries = try @option.entries
  if field.entry_count >= entries.values.size { return none }
  unsent = Entries { ..entries, values: entries.values[field.entry_count..] }
  Queued {
    option: Option { ..@option, entries: unsent },
    patience: @patience,
    patience_left: @patience,
    first_entry: @first_entry + field.entry_count,
    put_at: @put_at,
    added_at: @added_at.last_items(unsent.values.size),
  }
}

spec fn values_of(option: Option) -> [u32] {
  if option.entries is some(entries) { entries.values } else { [] }
}

// Whether an option is as it was, apart from having entries with these values.
spec fn has_values(option: Option, was: Option, values: [u32]) -> Bool {
  Option { ..option, entries: was.entries } == was
    and option.entries is some(entries)
    and was.entries is some(earlier)
    and entries.size == earlier.size
    and entries.minimum == earlier.minimum
    and entries.values == values
}
