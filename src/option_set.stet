// A set of up to 64 options, with one bit for each position in a list.

import ./problem { max_options }

pub type Index = Int where 0 <= it < max_options

pub data OptionSet { bits: u64 = 0 }

// Claims use this in place of `has`, so that proofs in other modules needn't reason about bits.
pub spec fn OptionSet.holds(self, index: Int) -> Bool {
  opaque

  claim if result { 0 <= index < max_options and @bits != 0 }

  has_bit(@bits, index)
}

pub spec fn OptionSet.is_within(self, other: OptionSet) -> Bool {
  every i in 0..max_options {
    if @holds(i) { other.holds(i) }
  }
}

// The lowest member, or max_options if there's none.
pub spec fn OptionSet.lowest(self) -> Int {
  opaque

  claim 0 <= result <= max_options and (result == max_options or @holds(result))
  claim every i in 0..result { not @holds(i) }

  @bits.trailing_zeros()
}

// Whether this is what's left of a set, partway through its members.
pub spec fn OptionSet.has_rest_of(self, set: OptionSet) -> Bool {
  every i in 0..max_options { @holds(i) == (set.holds(i) and i >= @lowest()) }
}

pub spec fn OptionSet.is_below(self, count: Int) -> Bool {
  every i in 0..max_options {
    if @holds(i) { i < count }
  }
}

pub proof fn is_small(set: OptionSet, count: Int) {
  require 0 <= count <= max_options, set.is_below(count)
  claim set.bits < 1 << count, set.size() <= count

  if count < max_options {
    rest = set.bits >> count
    prove rest == 0 or set.holds(count + rest.trailing_zeros())
  }
}

pub proof fn has_one_more(set: OptionSet, larger: OptionSet, index: Index) {
  require not set.holds(index)
  require every i in 0..max_options { larger.holds(i) == (set.holds(i) or i == index) }
  claim larger.size() == set.size() + 1

  expected = set.union(only(index))
  difference = larger.bits ^ expected.bits
  prove difference == 0
    or larger.holds(difference.trailing_zeros()) != expected.holds(difference.trailing_zeros())
  prove larger == expected
}

pub fn only(index: Index) -> OptionSet {
  claim every i in 0..max_options { result.holds(i) == (i == index) }

  OptionSet { bits: u64(1) << index }
}

pub fn OptionSet.size(self) -> Size { @bits.count_ones() }

pub fn OptionSet.is_empty(self) -> Bool {
  claim result == every i in 0..max_options { not @holds(i) }

  @bits == 0
}

pub fn OptionSet.has(self, index: Index) -> Bool {
  claim result == @holds(index)

  (@bits >> index) & 1 == 1
}

pub fn OptionSet.has_any(self, other: OptionSet) -> Bool {
  claim result == any i in 0..max_options { @holds(i) and other.holds(i) }

  not @intersection(other).is_empty()
}

pub fn OptionSet.add(edit self, index: Index) {
  claim every i in 0..max_options { @holds(i) == ((old self).holds(i) or i == index) }

  @add_all(only(index))
}

pub fn OptionSet.add_all(edit self, other: OptionSet) { self = @union(other) }

pub fn OptionSet.remove_all(edit self, other: OptionSet) { self = @without(other) }

pub fn OptionSet.union(self, other: OptionSet) -> OptionSet {
  claim every i in 0..max_options { result.holds(i) == (@holds(i) or other.holds(i)) }

  OptionSet { bits: @bits | other.bits }
}

pub fn OptionSet.intersection(self, other: OptionSet) -> OptionSet {
  claim every i in 0..max_options { result.holds(i) == (@holds(i) and other.holds(i)) }

  OptionSet { bits: @bits & other.bits }
}

pub fn OptionSet.without(self, other: OptionSet) -> OptionSet {
  claim every i in 0..max_options { result.holds(i) == (@holds(i) and not other.holds(i)) }

  OptionSet { bits: @bits & ~other.bits }
}

// Returns the members, from the lowest index up.
pub fn OptionSet.members(self) -> Members { Members { left: self } }

pub type Members { pub readonly left: OptionSet }

pub Members is Iterator {
  fn next(edit self) -> Index? {
    claim match result {
      some(index) => (old @left).holds(index)
        and (every i in 0..index { not (old @left).holds(i) })
        and every i in 0..max_options { @left.holds(i) == ((old @left).holds(i) and i != index) }
      none => @left == old @left and every i in 0..max_options { not @left.holds(i) }
    }

    if @left.bits == 0 { return none }
    index = @left.bits.trailing_zeros()
    @left.bits &= @left.bits - 1
    index
  }
}
