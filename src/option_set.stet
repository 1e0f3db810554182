// A set of up to 64 options, with one bit for each position in a list.

import ./problem { max_options }

pub type Index = Int where 0 <= it < max_options

pub data OptionSet { bits: u64 = 0 }

pub fn only(index: Index) -> OptionSet { OptionSet { bits: u64(1) << index } }

pub fn OptionSet.size(self) -> Size { @bits.count_ones() }

pub fn OptionSet.is_empty(self) -> Bool { @bits == 0 }

pub fn OptionSet.has(self, index: Index) -> Bool { (@bits >> index) & 1 == 1 }

pub fn OptionSet.has_any(self, other: OptionSet) -> Bool { @bits & other.bits != 0 }

pub fn OptionSet.add(edit self, index: Index) { @add_all(only(index)) }

pub fn OptionSet.add_all(edit self, other: OptionSet) { @bits |= other.bits }

pub fn OptionSet.remove_all(edit self, other: OptionSet) { @bits &= ~other.bits }

pub fn OptionSet.union(self, other: OptionSet) -> OptionSet {
  OptionSet { bits: @bits | other.bits }
}

pub fn OptionSet.intersection(self, other: OptionSet) -> OptionSet {
  OptionSet { bits: @bits & other.bits }
}

pub fn OptionSet.without(self, other: OptionSet) -> OptionSet {
  OptionSet { bits: @bits & ~other.bits }
}

// Returns the members, from the lowest index up.
pub fn OptionSet.members(self) -> Members { Members { bits: @bits } }

pub type Members { bits: u64 }

pub Members is Iterator {
  fn next(edit self) -> Index? {
    if @bits == 0 { return none }
    index = @bits.trailing_zeros()
    @bits &= @bits - 1
    index
  }
}
