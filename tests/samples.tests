// Random requests. Their numbers are small, so that ties, gaps and full headers are common.

import random { Rng }
import ../headerfit { Alignment, Entries, Format, Option, Request }

fn pick(edit rng: Rng, choices: [Int]) -> Int { choices[rng.below(choices.size)] }

// Returns up to two ids from a range.
fn some_ids(edit rng: Rng, from: Int, to: Int, chance: F64) -> List<Int> {
  var ids = List<Int>()
  for _ in 0..2 {
    if from < to and rng.chance(chance) { ids.push(from + rng.below(to - from)) }
  }

  ids
}

fn random_entries(edit rng: Rng, value_range: Int) -> Entries {
  var values = List<u32>()
  for _ in 0..rng.below(5) { values.push(u32(rng.below(value_range))) }
  Entries { size: 1 + rng.below(4), values, minimum: pick(edit rng, [0, 1, 1, 2]) }
}

// Options depend only on lower ids, so there's no cycle. The id -1 is never offered.
pub fn random_request(edit rng: Rng, count: Size, most_room: Size) -> Request {
  format = Format {
    room: rng.below(most_room + 1),
    start: pick(edit rng, [0, 0, 1, 2, 20]),
    word_size: pick(edit rng, [1, 3, 4, 4, 8]),
  }

  value_range = pick(edit rng, [2, 4, 30, 1 << 32])
  size_range = pick(edit rng, [2, 5, 10])
  entries_chance = F64(pick(edit rng, [0, 25, 50])) / 100.0
  link_chance = F64(pick(edit rng, [0, 10, 30])) / 100.0
  lowest_link = pick(edit rng, [-1, 0, 0])
  var options = List<Option>()
  for id in 0..count {
    multiple = pick(edit rng, [1, 1, 2, 3, 4, 4, 8])
    options.push(Option {
      id,
      size: 1 + rng.below(size_range),
      value: u32(rng.below(value_range)),
      entries: if rng.chance(entries_chance) {
        random_entries(edit rng, value_range)
      } else {
        none
      },
      alignment: Alignment { multiple, remainder: rng.below(multiple) },
      is_required: rng.chance(0.12),
      depends_on: some_ids(edit rng, lowest_link, id, link_chance),
      excludes: some_ids(edit rng, lowest_link, count, link_chance),
    })
  }

  rng.shuffle(edit options)
  Request { format, options }
}

// Returns a request like those, with sizes and alignments in proportion to a larger room.
pub fn large_request(edit rng: Rng, count: Size, format: Format) -> Request {
  scale = format.room / 16
  var options = random_request(edit rng, count, 0).options
  for edit option in options {
    option.size = 1 + rng.below(option.size * scale)
    if edit option.entries is some(entries) { entries.size = 1 + rng.below(entries.size * scale) }
    multiple = pick(edit rng, [1, 8, 64, 1 + rng.below(scale)])
    option.alignment = Alignment { multiple, remainder: rng.below(multiple) }
  }

  Request { format, options }
}

// Returns a request with more required options and more links, which may go round in a cycle. Now
// and then two options have the same id.
pub fn tangled_request(edit rng: Rng, count: Size) -> Request {
  var request = random_request(edit rng, count, 60)
  for edit option in request.options {
    if rng.chance(0.2) { option.is_required = true }
    if rng.chance(0.02) { option.id = rng.below(count) }
    option.depends_on.extend(some_ids(edit rng, 0, count, 0.08))
  }

  request
}

// Returns a length at or beside a power of two, where a narrow integer or a table would run out.
fn edge_length(edit rng: Rng, least: Int) -> Int {
  ((1 << rng.below(17)) + rng.below(3) - 1).clamp(least, 65_535)
}

fn edge_value(edit rng: Rng) -> u32 {
  u32(pick(edit rng, [0, 1, 0xffff, 0x1_0000, 0xffff_fffe, 0xffff_ffff]))
}

// Returns a request whose numbers are at the limits of their types.
pub fn edge_request(edit rng: Rng, count: Size) -> Request {
  var options = random_request(edit rng, count, 0).options
  for edit option in options {
    multiple = edge_length(edit rng, 1)
    option.alignment = Alignment { multiple, remainder: edge_length(edit rng, 0) % multiple }
    option.size = edge_length(edit rng, 1)
    option.value = edge_value(edit rng)
    option.is_required = rng.below(2 * count) == 0
    if edit option.entries is some(entries) {
      entries.size = edge_length(edit rng, 1)
      entries.minimum = pick(edit rng, [0, 1, 2, Size.largest()])
      for edit value in entries.values { value = edge_value(edit rng) }
    }
  }

  format = Format {
    room: if rng.chance(0.5) { 65_535 } else { edge_length(edit rng, 0) },
    start: edge_length(edit rng, 0),
    word_size: edge_length(edit rng, 1),
  }

  Request { format, options }
}
