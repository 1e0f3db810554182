// An option that's waiting in an outbox, and how far it has got.

import ./backlog { Backlog }
import ./plan { Field, Waiting }
import ./problem { Refusal }
import ./request { Entries, Format, Option }
import ./rules { has_id, has_no_duplicates }
import ./trim { is_trimmed, trimmed }

// An outbox tells the time by how many packets it has planned.
pub type Time = Size

pub data Queued {
  // The option's `entries` give only their size and minimum, and its list of them is empty. The
  // unsent ones are in `values`, which can lose its first few without moving the rest, as a List
  // can't. That keeps a long backlog from slowing each packet.
  option: Option,
  values: Backlog<u32>,
  patience: Size,

  // How many more packets may leave it out before it's due.
  patience_left: Size,

  // The number of the first entry that's unsent.
  first_entry: Size = 0,
  put_at: Time,

  // When each of its last entries was put in. Any before those came with the option.
  added_at: Backlog<Time>,

  // When a packet first left it out though it was due, since it last sent anything.
  passed_over_at: Time? = none,
} where first_entry == 0 or not values.left().is_empty()

pub fn Queued.new(take option: Option, patience: Size, now: Time) -> Queued {
  claim result.is_new(old option, patience, now)

  values = if edit option.entries is some(entries) { replace(edit entries.values, []) } else { [] }
  Queued {
    option,
    values: Backlog.of(values),
    patience,
    patience_left: patience,
    put_at: now,
    added_at: Backlog.of([]),
  }
}

// Whether it has all of this option, and nothing has happened to it since.
pub spec fn Queued.is_new(self, option: Option, patience: Int, now: Int) -> Bool {
  @unsent_option() == option
    and @is_well_formed()
    and @patience == patience
    and @patience_left == patience
    and @first_entry == 0
    and @put_at == now
    and @added_at.left().is_empty()
    and @passed_over_at is none
}

// The option with all its unsent entries.
pub spec fn Queued.unsent_option(self) -> Option {
  entries = @option.entries else return @option
  Option { ..@option, entries: Entries { ..entries, values: @values.left() } }
}

pub spec fn Queued.is_well_formed(self) -> Bool {
  @option.entries_offered() == 0 and (@option.entries is not none or @entries_left() == 0)
}

pub fn Queued.entries_left(self) -> Size { @values.left().size }

pub fn Queued.is_due(self) -> Bool { @patience_left == 0 }

// When its first unsent entry was put in, or when the option was, if it has sent nothing.
pub fn Queued.waiting_since(self) -> Time {
  claim if @first_entry == 0 or @added_at.left().size < @entries_left() { result == @put_at }
  claim every i, time in @added_at.left() {
    entries_before = @entries_left() - (@added_at.left().size - i)
    if @first_entry > 0 and i == 0 and entries_before == 0 { result == time }
  }

  is_on_added_entries = @first_entry > 0 and @added_at.left().size == @entries_left()
  if is_on_added_entries { @added_at.left()[0] } else { @put_at }
}

// Whether the other option had been passed over before what this one would send next was put in.
pub fn Queued.gives_way_to(self, other: Queued) -> Bool {
  other.passed_over_at is some(time) and time < @waiting_since()
}

// Whether its times make sense, and none is in the future.
pub spec fn Queued.is_dated_by(self, now: Int) -> Bool {
  @put_at <= now
    and @added_at.left().size <= @entries_left()
    and (every time in @added_at.left() { time <= now })
    and if @passed_over_at is some(time) {
      @patience_left == 0 and @put_at <= time and @waiting_since() <= time and time < now
    }
}

pub fn Queued.unsent(self) -> Waiting { Waiting.from_entry(@option.id, @first_entry) }

// Adds entries after the last one, and returns the number of the first of them.
pub fn Queued.add_entries(edit self, values: [u32], now: Time) -> Size fails Refusal {
  if @option.entries is none { fail :no_entry_size(@option.id) }
  first = @first_entry + @entries_left()
  @values.extend(values)
  @added_at.grow_by(values.size, now)
  first
}

pub spec fn Queued.next_entry(self) -> Int { @first_entry + @entries_left() }

// Whether these entries follow the ones that it had, and nothing else has changed.
pub spec fn Queued.is_extended(self, was: Queued, values: [u32], now: Int) -> Bool {
  @option == was.option
    and @values.left() == was.values.left() + values
    and @first_entry == was.first_entry
    and @patience == was.patience
    and @patience_left == was.patience_left
    and @put_at == was.put_at
    and @passed_over_at == was.passed_over_at
    and @added_at.left() == was.added_at.left() + values.map(_ => now)
}

// Returns the option as a packet is offered it. It can't go with none of the entries that it has
// left, since that would be sending it again for nothing.
pub fn Queued.offered(self, format: Format) -> Option {
  claim is_trimmed(result, @untrimmed_offer(), @untrimmed_offer().entry_values(), format)

  var offer = trimmed(@option, @values.left(), format)
  if edit offer.entries is some(entries) and not entries.values.is_empty() {
    entries.minimum = max(entries.minimum, 1)
  }

  offer
}

// The same, but with even the entries that couldn't fit.
pub spec fn Queued.untrimmed_offer(self) -> Option {
  entries = @unsent_option().entries else return @option
  minimum = max(entries.minimum, min(entries.values.size, 1))
  Option { ..@option, entries: Entries { ..entries, minimum } }
}

// Whether a field goes on from where the option had got to. It carries at least one entry if there
// are any, so the option can't be sent forever.
pub spec fn Queued.is_continued_by(self, field: Field) -> Bool {
  left = @entries_left()
  not field.is_repeat
    and field.first_entry == @first_entry
    and min(left, 1) <= field.entry_count <= left
}

// Returns the option as it would be repeated, if a packet with these fields sends it and it has no
// entries.
pub fn Queued.repeat_after(self, fields: [Field]) -> Option? {
  is_sent = fields.any(field => field.id == @option.id)
  if is_sent and @entries_left() == 0 { Option { ..@option, value: 0 } } else { none }
}

// Returns what still waits after a packet with these fields, or none if all of it has been sent.
pub fn Queued.after(take self, fields: [Field], now: Time) -> Queued? {
  spec was = old self

  claim if result is some(later) {
    later.option == was.option and later.patience == was.patience and later.put_at == was.put_at
  }

  claim if result is some(later) and was.is_dated_by(now) { later.is_dated_by(now + 1) }

  claim if not has_id(fields, was.option.id) {
    result is some(later)
      and later.values == was.values
      and later.first_entry == was.first_entry
      and later.patience_left == max(was.patience_left - 1, 0)
      and later.added_at == was.added_at
      and if was.patience_left == 0 { later.passed_over_at == (was.passed_over_at else now) }
  }

  claim every field in fields {
    if field.id == was.option.id and has_no_duplicates(fields) {
      match result {
        some(later) => later.first_entry == was.first_entry + field.entry_count
          and field.entry_count < was.entries_left()
          and later.values.left() == was.values.left()[field.entry_count..]
          and later.patience_left == was.patience
          and later.added_at.left() == was.added_at.left().last_items(later.entries_left())
          and later.passed_over_at is none
        none => field.entry_count >= was.entries_left()
      }
    }
  }

  field = fields.first_where(field => field.id == @option.id) else {
    if @is_due() { @passed_over_at = @passed_over_at else now } else { @patience_left -= 1 }
    return self
  }

  unsent_count = @entries_left() - field.entry_count
  if unsent_count <= 0 { return none }
  @values.keep_last(unsent_count)
  @added_at.keep_last(unsent_count)
  @first_entry += field.entry_count
  @patience_left = @patience
  @passed_over_at = none
  self
}
