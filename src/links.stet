// Groups the ways to add an option to a subset by the subset that they lead to.

import ./option_set { Index, OptionSet }

// An option is open if any link to the target leaves it open.
pub data Target { placed: OptionSet, open: OptionSet, last_link: u32 }

// The links to each target form a chain. They're numbered from 1, so that 0 can end it.
pub data Link { source: u32, option: u8, previous: u32 }

pub type Links {
  pub readonly targets: List<Target> = [],
  links: List<Link> = [],

  // A hash table with linear probing, of the targets' numbers. Those are from 1 too.
  slots: List<u32> = [],
}

pub fn Links.new() -> Links { Links {} }

// Forgets everything, and makes room for this many links.
pub fn Links.reset(edit self, most_links: Size) {
  @targets.clear()
  @targets.reserve(most_links)
  @links.clear()
  @links.reserve(most_links)
  @slots.clear()
  @slots.grow_to(2 * most_links + 1, 0)
}

pub fn Links.add(edit self, source: Size, option: Index, placed: OptionSet, open: OptionSet) {
  require 2 * @links.size < @slots.size

  var at = Int((placed.bits *% 0x9e37_79b9_7f4a_7c15).mul_high(u64(@slots.size)))
  while @slots[at] != 0 and @targets[@slots[at] - 1].placed != placed {
    at = if at + 1 < @slots.size { at + 1 } else { 0 }
  }

  if @slots[at] == 0 {
    @targets.push(Target { placed, open, last_link: 0 })
    @slots[at] = u32(@targets.size)
  }

  edit target = @targets[@slots[at] - 1]
  target.open.add_all(open)
  @links.push(Link { source: u32(source), option: u8(option), previous: target.last_link })
  target.last_link = u32(@links.size)
}

// Returns the links to a target, from the newest back.
pub fn Links.to(self, target: Target) -> Chain { Chain { links: @links, number: target.last_link } }

pub type Chain { links: [Link], number: u32 }

pub Chain is Iterator {
  fn next(edit self) -> Link? {
    if @number == 0 { return none }
    link = @links[@number - 1]
    @number = link.previous
    link
  }
}
