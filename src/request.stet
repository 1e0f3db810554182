// What a caller asks for: the space that a header has, and the options that could go in it.

import ./filler { Filler, FillerBytes }

// A count of bytes. No IP packet is longer than this, let alone its header.
pub const max_length = 65_535
pub type Length = Int where 0 <= it <= max_length
pub type PositiveLength = Int where 1 <= it <= max_length

// The caller's own number for an option. It's never written in the header.
pub type Id = Int

// An option has to start `remainder` bytes after a multiple of `multiple`. The RFCs write 4n+2 for
// a multiple of 4 and a remainder of 2.
pub data Alignment { multiple: PositiveLength = 1, remainder: Length = 0 }
  where remainder < multiple

// Returns the fewest bytes of filler that lead from a position to one that meets the rule.
internal fn Alignment.gap_from(self, position: Size) -> Length {
  claim (position + result) % @multiple == @remainder and result < @multiple

  // Nearly every rule uses a power of two, which needs no division.
  past = if @multiple.is_power_of_two() { position & (@multiple - 1) } else { position % @multiple }
  if past <= @remainder { @remainder - past } else { @remainder + @multiple - past }
}

// The repeated part of an option, such as the blocks of a TCP SACK. If there isn't room for all the
// entries, the last ones wait.
pub data Entries {
  // The size of each entry.
  size: PositiveLength,

  // What each entry adds to the option's value. There's one of these for each entry on offer.
  values: List<u32>,

  // The option isn't sent with fewer entries than this.
  minimum: Size = 1,
}

pub data Option {
  id: Id,

  // The size and the value leave out any entries.
  size: PositiveLength,
  value: u32 = 0,
  entries: Entries? = none,

  alignment: Alignment = Alignment {},
  is_required: Bool = false,

  // The options that have to be in the same header, before this one.
  depends_on: List<Id> = [],

  // The options that can't be in the same header. It's enough for either of two to name the other.
  // An option's own id is ignored, so all the members of a group can have the same list.
  excludes: List<Id> = [],
}

internal fn Option.entries_offered(self) -> Size { @entries?.values.size else 0 }

internal fn Option.entry_values(self) -> [u32] {
  if @entries is some(entries) { entries.values } else { [] }
}

internal fn Option.fewest_entries(self) -> Size { @entries?.minimum else 0 }

internal fn Option.size_with(self, entry_count: Size) -> Size {
  entries = @entries else return @size
  @size + entry_count * entries.size
}

// Returns how many entries it could carry in this many bytes, if it had enough. That's 0 even if it
// wouldn't fit with none.
internal fn Option.entries_within(self, bytes: Size) -> Size {
  entries = @entries else return 0
  max(bytes - @size, 0) / entries.size
}

// The option's value, with that of its first few entries.
pub spec fn Option.worth(self, entry_count: Int) -> Int {
  entries = @entries else return @value
  @value + entries.values[..entry_count.clamp(0, entries.values.size)].sum()
}

pub spec fn has_unique_ids(options: [Option]) -> Bool {
  every i in 0..options.size {
    every j in 0..i { options[j].id != options[i].id }
  }
}

internal fn Option.value_with(self, entry_count: Size) -> Int {
  claim result == @worth(entry_count)

  var value = Int(@value)
  if @entries is some(entries) {
    for each in entries.values[..entry_count] { value += each }
  }

  value
}

// The part of a header that holds options.
pub data Format {
  // The most bytes that the options and all their filler may take.
  room: Length,

  // How many bytes of the header come before the options. Alignment counts from the first of those.
  start: Length = 0,

  // The header is padded until its size, with those bytes, is a multiple of this.
  word_size: PositiveLength = 1,
  filler: Filler = :bytes(FillerBytes {}),

  // The most bytes that one option may take, with its entries. By default there's no limit.
  max_option_size: Size = Size.largest(),
}

internal fn Format.largest_field(self) -> Length { min(@room, @max_option_size) }

// The first offset from `end` on at which an option with this rule may start.
pub spec fn Format.first_offset(self, rule: Alignment, end: Int) -> Int {
  opaque

  claim end <= result < end + rule.multiple
  claim if end >= 0 { (@start + result) % rule.multiple == rule.remainder }

  end + (rule.remainder - @start - end).floor_mod(rule.multiple)
}

// No offset from `end` on that meets a rule is before the first one.
pub proof fn first_offset_is_first(format: Format, rule: Alignment, end: Int, offset: Int) {
  require 0 <= end <= offset, (format.start + offset) % rule.multiple == rule.remainder
  claim format.first_offset(rule, end) <= offset
}

pub proof fn first_offset_grows(format: Format, rule: Alignment, end: Int, later: Int) {
  require 0 <= end <= later
  claim format.first_offset(rule, end) <= format.first_offset(rule, later)
}

// Returns the first offset from `end` on at which an option with this rule may start.
internal inline fn Format.next_offset(self, rule: Alignment, end: Size) -> Size {
  claim result == @first_offset(rule, end)

  offset = end + rule.gap_from(@start + end)
  offset
}

pub spec fn Format.whole_size(self, end: Int) -> Int {
  @first_offset(Alignment { multiple: @word_size }, end)
}

// Two sizes that end on word boundaries are the same, or at least a word apart.
pub proof fn whole_sizes_are_apart(format: Format, size: Int, other: Int) {
  require size >= 0, (format.start + size) % format.word_size == 0
  require other >= 0, (format.start + other) % format.word_size == 0
  claim size <= other or size >= other + format.word_size
}

// Returns the size of the options once they're padded, if the last of them ends at this offset.
internal fn Format.padded_size(self, end: Size) -> Int {
  claim (@start + result) % @word_size == 0 and end <= result < end + @word_size
  claim result == @whole_size(end)

  @next_offset(Alignment { multiple: @word_size }, end)
}

// The search keeps at most one state for each subset of the options and each offset, and one for
// each link from a subset to a larger one.
pub spec fn enough_states(option_count: Int, room: Int) -> Int {
  (1 << max(option_count, 0)) * (room + 1 + option_count)
}

// This is enough for any 16 options in 60 bytes. That's a little more than `enough_states`
// promises, since only the subsets of one size have links at a time. There are at most 61 × 2^16
// arrangements and 8 × C(16, 8) links, which make 4,100,656.
pub const default_max_states: u32 = 1 << 22

pub data Request {
  format: Format,
  options: List<Option>,

  // Limits how many partial headers the search keeps, which can double with each further option.
  // That limits its memory. It isn't a limit on its time, since the work for each partial header
  // grows with the room, even if no option has entries. A large room can take minutes.
  max_states: u32 = default_max_states,
}
