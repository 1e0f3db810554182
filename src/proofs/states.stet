// Why the search doesn't give up on a request that's small enough. A pass builds each subset at
// most once, and keeps at most one of its arrangements for each end.

part of search

// Whether some sets are all different, and have only the first `count` options.
spec fn are_different(sets: [OptionSet], count: Int) -> Bool {
  every i in 0..sets.size {
    sets[i].is_below(count) and every j in 0..i { sets[j] != sets[i] }
  }
}

// Whether the search has no more states than building these subsets can make.
spec fn Search.has_built_only(self, built: [OptionSet]) -> Bool {
  are_different(built, @candidates.list.size)
    and @arrangements.size <= built.size * (@limit + 1)
    and @subsets.size <= built.size
    and @larger.size <= built.size
}

spec fn have_size(subsets: [Subset], size: Int) -> Bool {
  every i in 0..subsets.size { subsets[i].placed.size() == size }
}

spec fn Search.has_enough_states(self) -> Bool {
  @max_states >= enough_states(@candidates.list.size, @format.room)
}

proof fn states_are_few(search: Search, built: [OptionSet], links: Int) {
  spec count = search.candidates.list.size

  require search.is_set_up(), search.has_built_only(built), links <= search.subsets.size * count

  claim search.arrangements.size + links <= enough_states(count, search.format.room)

  prove every set in built { set.bits < 1 << count } by { is_small(set, count) }
  pigeonhole_in_range(built, set => Int(set.bits), 0, 1 << count)
}

proof fn links_are_few(search: Search) {
  spec count = search.candidates.list.size

  require search.is_set_up(), search.are_sound(search.subsets)

  claim search.subsets.sum(subset => subset.open.size()) <= search.subsets.size * count

  prove every subset in search.subsets { subset.open.size() <= count } by {
    is_small(subset.open, count)
  }
}

proof fn target_has_one_more(search: Search, links: Links, target: Target, size: Int) {
  require search.is_set_up(), search.are_sound(search.subsets), have_size(search.subsets, size)
  require is_sound_target(search.candidates, search.subsets, links, target)
  claim target.placed.size() == size + 1

  link = links.all_to(target)[0]
  source = search.subsets[link.source]
  has_one_more(source.placed, target.placed, link.option)
}
