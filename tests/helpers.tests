// Options and helpers that the tests of `fit` and of an outbox share.

import ../headerfit { Alignment, Entries, Option }

const at_4n_plus_2 = Alignment { multiple: 4, remainder: 2 }

pub const timestamps = Option { id: 8, size: 10, alignment: at_4n_plus_2, is_required: true }

// An option that's shaped like TCP's SACK, with a block for each value.
pub fn blocks(id: Int, values: [u32], minimum: Size = 1) -> Option {
  Option { id, size: 2, alignment: at_4n_plus_2, entries: Entries { size: 8, values, minimum } }
}

// Each takes an odd number of bytes and starts at an even offset, so it wastes a byte. Then all
// pairs of bytes are worth 10, apart from the first pair of each option, which is worth 10 plus its
// id.
pub fn wasteful(count: Size, minimum: Size = 0) -> List<Option> {
  entries = Entries { size: 2, values: [10, 10], minimum }
  alignment = Alignment { multiple: 2 }
  List.filled_by(count, id => Option { id, size: 1, value: u32(10 + id), entries, alignment })
}

// Both ends are included.
pub fn numbers(first: Int, last: Int) -> List<Int> {
  List.filled_by(last - first + 1, i => first + i)
}
