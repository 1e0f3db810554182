// Groups the ways to add an option to a subset by the subset that they lead to.

import ./option_set { Index, OptionSet }
import ./problem { max_options }

// An option is open if any link to the target leaves it open.
pub data Target { placed: OptionSet, open: OptionSet, last_link: u32 }

// The links to each target form a chain. They're numbered from 1, so that 0 can end it.
pub data Link { source: u32, option: u8, previous: u32 }

pub type Links {
  pub readonly targets: List<Target> = [],
  links: List<Link> = [],

  // A hash table with linear probing, of the targets' numbers. Those are from 1 too.
  slots: List<u32> = [],
}
  claim every target in @targets { target.last_link <= @links.size }
  claim every i, link in @links { link.previous <= i }
  claim every i in 0..@targets.size {
    every j in 0..i { @targets[j].placed != @targets[i].placed }
  }
  claim every i in 0..@targets.size {
    any at in 0..@slots.size { is_found_at(@slots, at, i + 1, @targets[i].placed) }
  }

// Where the search for a set's target starts.
inline fn first_slot(placed: OptionSet, slot_count: Size) -> Size {
  claim slot_count == 0 or result < slot_count

  Int((placed.bits *% 0x9e37_79b9_7f4a_7c15).mul_high(u64(slot_count)))
}

// Whether a search from `first` passes over a slot on its way to `last`.
spec fn is_passed(slot: Int, first: Int, last: Int) -> Bool {
  if first <= last { first <= slot < last } else { slot >= first or slot < last }
}

// Whether a slot has a target's number, and a search for it meets no empty slot first.
spec fn is_found_at(slots: [u32], at: Int, number: Int, placed: OptionSet) -> Bool {
  slots.get(at) is some(found) and found == number and every slot in 0..slots.size {
    if is_passed(slot, first_slot(placed, slots.size), at) { slots[slot] != 0 }
  }
}

// The links of the chain that starts with this number.
spec fn chain_from(links: [Link], number: Int) -> [Link] {
  decreases number

  if not (1 <= number <= links.size) { return [] }
  link = links[number - 1]
  [link] + chain_from(links, min(link.previous, number - 1))
}

pub spec fn Links.all_to(self, target: Target) -> [Link] { chain_from(@links, target.last_link) }

// Whether the only change is a link to the target at this position, which may be a new one.
pub spec fn Links.has_added(
  self,
  before: Links,
  at: Int,
  source: Int,
  option: Int,
  placed: OptionSet,
  open: OptionSet,
) -> Bool {
  if not (0 <= at <= before.targets.size and @targets.size == max(before.targets.size, at + 1)) {
    return false
  }

  (target, was) = (@targets[at], before.targets.get(at))
  chain = @all_to(target)
  chain.size >= 1
    and chain[0].source == source
    and chain[0].option == option
    and chain[1..] == (if was is some(earlier) { before.all_to(earlier) } else { [] })
    and target.placed == placed
    and (was?.placed else placed) == placed
    and (every i in 0..max_options {
      target.open.holds(i) == (open.holds(i) or was is some(earlier) and earlier.open.holds(i))
    })
    and every i, other in before.targets {
      i == at or @targets[i] == other and @all_to(other) == before.all_to(other)
    }
}

pub fn Links.new() -> Links { Links {} }

// Forgets everything, and makes room for this many links.
pub fn Links.reset(edit self, most_links: Size) {
  claim @targets.is_empty()

  @targets.clear()
  @targets.reserve(most_links)
  @links.clear()
  @links.reserve(most_links)
  @slots.clear()
  @slots.grow_to(2 * most_links + 1, 0)
}

pub fn Links.add(edit self, source: Size, option: Index, placed: OptionSet, open: OptionSet) {
  require 2 * @links.size < @slots.size

  claim any at in 0..@targets.size { @has_added(old self, at, source, option, placed, open) }

  spec first = first_slot(placed, @slots.size)
  var at = first_slot(placed, @slots.size)
  while @slots[at] != 0 and @targets[@slots[at] - 1].placed != placed {
    invariant every slot in 0..@slots.size {
      if is_passed(slot, first, at) {
        1 <= @slots[slot] <= @targets.size and @targets[@slots[slot] - 1].placed != placed
      }
    }

    at = if at + 1 < @slots.size { at + 1 } else { 0 }
  }

  if @slots[at] == 0 {
    @targets.push(Target { placed, open, last_link: 0 })
    @slots[at] = u32(@targets.size)
  }

  edit target = @targets[@slots[at] - 1]
  target.open.add_all(open)
  @links.push(Link { source: u32(source), option: u8(option), previous: target.last_link })
  target.last_link = u32(@links.size)
  prove every number in 0..=old @links.size {
    chain_from(@links, number) == chain_from(old @links, number)
  }
}

// Returns the links to a target, from the newest back.
pub fn Links.to(self, target: Target) -> Chain {
  claim result.remaining() == @all_to(target)

  Chain { links: @links, number: target.last_link }
}

pub type Chain { links: [Link], number: u32 }
  claim every i, link in @links { link.previous <= i }

pub spec fn Chain.remaining(self) -> [Link] { chain_from(@links, @number) }

pub Chain is Iterator {
  fn next(edit self) -> Link? {
    claim match result {
      some(link) => (old self).remaining() == [link] + @remaining()
      none => (old self).remaining().is_empty() and @remaining().is_empty()
    }

    if @number == 0 { return none }
    link = @links[@number - 1]
    @number = link.previous
    link
  }
}
