// Why the search misses no better header.
//
// The proof takes one legal header, the rival, and follows it through a pass. After each round,
// either the best so far is as good as the rival, or some subset has the rival's first few options,
// in an arrangement that ends no later and scores no less. That arrangement is the rival's shadow.

part of search

// Whether the best so far is as good as the rival, or the rival isn't legal.
spec fn Search.has_matched_rival(self) -> Bool {
  not is_legal(@candidates, @format, @rival)
    or @best is some(best) and best.standing() >= standing(@candidates.list, @format, @rival)
}

// Whether the placed options are the rival's first few, and all its others are open.
spec fn Search.is_on_course(self, placed: OptionSet, open: OptionSet, count: Int) -> Bool {
  is_legal(@candidates, @format, @rival)
    and 0 <= count <= @rival.size
    and has_just(@rival[..count], placed)
    and every k in count..@rival.size { open.holds(@rival[k].index) }
}

spec fn Search.rival_end(self, count: Int) -> Int {
  end_of(@candidates.list, @format, @rival[..count.clamp(0, @rival.size)])
}

spec fn Search.rival_score(self, count: Int) -> Int {
  score_of(@candidates, @rival[..count.clamp(0, @rival.size)])
}

spec fn Search.is_shadow(self, arrangement: Arrangement, count: Int) -> Bool {
  arrangement.end <= @rival_end(count) and arrangement.score >= @rival_score(count)
}

// Whether a subset has a shadow of the rival's first few options, and the rival has more.
spec fn Search.has_shadow(self, subset: Subset, count: Int) -> Bool {
  @is_on_course(subset.placed, subset.open, count)
    and count < @rival.size
    and subset.after <= @arrangements.size
    and any at in subset.first..subset.after { @is_shadow(@arrangements[at], count) }
}

spec fn Search.is_following_rival(self, subsets: [Subset], count: Int) -> Bool {
  @has_matched_rival() or any i in 0..subsets.size { @has_shadow(subsets[i], count) }
}

// Whether adding an option to a subset takes the rival's shadow a step further.
spec fn Search.is_rivals_step(self, source: Subset, index: Int) -> Bool {
  @has_shadow(source, @depth - 1) and @rival[@depth - 1].index == index
}

spec fn Search.is_rivals_target(self, links: Links, target: Target) -> Bool {
  @is_on_course(target.placed, target.open, @depth) and @has_rivals_link(links.all_to(target))
}

spec fn Search.has_rivals_link(self, links: [Link]) -> Bool {
  any link in links {
    link.source < @subsets.size and @is_rivals_step(@subsets[link.source], link.option)
  }
}

spec fn Search.has_rivals_target(self, links: Links, from: Int) -> Bool {
  any i in max(from, 0)..links.targets.size { @is_rivals_target(links, links.targets[i]) }
}

// Whether a shadow has been offered, and hasn't been popped or outdone by one that was.
spec fn Search.awaits_shadow(self, frontier: Frontier) -> Bool {
  frontier.to_beat < @rival_score(@depth) and any end: Int {
    end <= @rival_end(@depth) and frontier.score_at(end) >= @rival_score(@depth)
  }
}

// What the rest of the rival adds to its first few options, and that there's room for it.
proof fn rival_splits(search: Search, placed: OptionSet, open: OptionSet, count: Int) {
  require search.is_set_up(), can_continue(search.candidates, placed, open)
  require search.is_on_course(placed, open, count)

  spec candidates = search.candidates
  spec rival = search.rival
  spec end = end_of(candidates.list, search.format, rival)
  claim every measure: Measure {
    total(candidates.list, rival, measure)
      == credit(candidates, rival[..count], measure) + gains(candidates, rival[count..], measure)
  }

  claim 0 <= gains(candidates, rival[count..], :bytes),
    0 <= gains(candidates, rival[count..], :value)
  claim search.rival_end(count)
      + gains(candidates, rival[count..], :bytes)
      + candidates.owed(open, :bytes)
    <= end
  claim end <= search.format.whole_size(end) <= search.limit
  claim 0 <= credit(candidates, rival[..count], :bytes) <= search.limit
  claim could_be_added(candidates, rival[count..], open, search.limit)

  prove is_in_order(candidates, rival[..count])
  score_splits(candidates, search.format, rival[..count], placed, open)
  prove every measure: Measure {
    total(candidates.list, rival, measure)
      == credit(candidates, rival[..count], measure) + gains(candidates, rival[count..], measure)
  } by {
    credit_is_total_and_lacking(candidates, rival, measure)
    prove lacking(candidates, rival, measure) == 0
  }

  ends_grow(candidates.list, search.format, rival, count)
  whole_sizes_are_apart(search.format, search.format.whole_size(end), search.limit)
  prove every choice in rival {
    gain(candidates, choice, :bytes) >= 0 and gain(candidates, choice, :value) >= 0
  }

  bytes_fit_in_end(candidates.list, search.format, rival)
  prove every k in 0..rival.size {
    amount(candidates.list, rival[k], :bytes) <= total(candidates.list, rival, :bytes)
  }
}

// An optional option of the rival's isn't too large to follow a shadow.
proof fn rivals_options_fit(search: Search, subset: Subset, k: Int) {
  require search.is_set_up(), search.is_sound(subset), search.has_shadow(subset, search.depth - 1)
  require search.depth - 1 <= k < search.rival.size
  require not search.candidates.required.holds(search.rival[k].index)

  spec candidate = search.candidates.list[search.rival[k].index]
  spec end = search.arrangements[subset.first].end
  claim end + candidate.size <= subset.last_end
  claim search.format.first_offset(candidate.alignment, end) + candidate.size <= search.limit

  (candidates, format, rival, count) =
    (search.candidates, search.format, search.rival, search.depth - 1)
  rival_splits(search, subset.placed, subset.open, count)
  prove every choice in rival[count..] { gain(candidates, choice, :bytes) >= 0 }
  prove gain(candidates, rival[count..][k - count], :bytes)
    <= gains(candidates, rival[count..], :bytes)
  ends_grow(candidates.list, format, rival[..k], count)
  ends_grow(candidates.list, format, rival, k + 1)
  first_offset_grows(format, candidate.alignment, end, search.rival_end(k))
}

// The rival's next option can follow anything that ends no later than a shadow.
proof fn rivals_step_fits(search: Search, target: Subset, end: Int) {
  require search.is_set_up(), search.is_sound(target), search.depth >= 1
  require search.is_on_course(target.placed, target.open, search.depth)

  spec choice = search.rival[search.depth - 1]
  claim if 0 <= end <= search.rival_end(search.depth - 1) {
    end_after(search.candidates.list, search.format, end, choice) <= search.rival_end(search.depth)
  }

  claim search.rival_end(search.depth) <= target.last_end
  claim search.rival_score(search.depth) > 0
  claim search.rival_score(search.depth)
    == search.rival_score(search.depth - 1)
      + gain(search.candidates, choice, :value) * 65_536
      + gain(search.candidates, choice, :bytes)

  (candidates, rival, depth) = (search.candidates, search.rival, search.depth)
  rival_splits(search, target.placed, target.open, depth)
  prove rival[..depth] == rival[..depth - 1] + [choice], is_in_order(candidates, rival[..depth])
  score_splits(candidates, search.format, rival[..depth], target.placed, target.open)
  prove total(candidates.list, rival[..depth], :bytes) >= 1
  prove total(candidates.list, rival[..depth], :value) >= 0,
    candidates.owed(target.open, :value) >= 0
  if 0 <= end <= search.rival_end(depth - 1) {
    first_offset_grows(
      search.format,
      candidates.list[choice.index].alignment,
      end,
      search.rival_end(depth - 1),
    )
  }
}

// What `could_win_tie` returns.
spec fn Search.might_win_tie(self, subset: Subset, arrangement: Arrangement, best: Rank) -> Bool {
  missing = best.value - arrangement.score / 65_536
  room = subset.last_end - arrangement.end - (@limit - best.size)
  shorter = room - @format.word_size
  shorter >= 0 and @bound.value_limit(subset.open, shorter) >= missing
    or room >= 0
      and arrangement.score % 65_536 + min(room, @bound.payload_limit(subset.open)) > best.payload
      and @bound.value_limit(subset.open, room) >= missing
}

// A shadow is only dropped once the rival has been matched.
proof fn shadow_is_promising(search: Search, subset: Subset, shadow: Arrangement, best: Rank) {
  require search.is_running(), search.is_sound(subset), search.best == best
  require search.is_on_course(subset.placed, subset.open, search.depth),
    search.is_shadow(shadow, search.depth)
  require not search.has_matched_rival()

  spec most =
    shadow.score / 65_536 + search.bound.value_limit(subset.open, subset.last_end - shadow.end)
  claim most > best.value or most == best.value and search.might_win_tie(subset, shadow, best)

  (candidates, bound, limit, format) =
    (search.candidates, search.bound, search.limit, search.format)
  rest = search.rival[search.depth..]
  rival_splits(search, subset.placed, subset.open, search.depth)
  room = subset.last_end - shadow.end
  value_is_limited(bound, candidates, limit, subset.open, rest, room)
  value_is_limited(bound, candidates, limit, subset.open, rest, room - (limit - best.size))
  value_is_limited(
    bound,
    candidates,
    limit,
    subset.open,
    rest,
    room - (limit - best.size) - format.word_size,
  )
  payload_is_limited(bound, candidates, limit, subset.open, rest)
  whole_sizes_are_apart(
    format,
    best.size,
    format.whole_size(end_of(candidates.list, format, search.rival)),
  )
}

// A shadow of the whole rival is a finished header that's as good.
proof fn whole_shadow_matches(search: Search, subset: Subset, shadow: Arrangement) {
  require search.is_set_up(), search.is_sound(subset), search.depth == search.rival.size
  require search.is_on_course(subset.placed, subset.open, search.depth),
    search.is_shadow(shadow, search.depth)
  claim every i in 0..max_options {
    not (subset.open.holds(i) and search.candidates.required.holds(i))
  }

  claim (
    Int(shadow.score) / 65_536,
    -search.format.whole_size(shadow.end),
    Int(shadow.score) % 65_536,
  ) >= standing(search.candidates.list, search.format, search.rival)

  rival_splits(search, subset.placed, subset.open, search.depth)
}

// A header with only its required options.
spec fn required_part(candidates: Candidates, header: [Choice]) -> [Choice] {
  last = header.last() else return []
  before = required_part(candidates, header[..header.size - 1])
  if candidates.required.holds(last.index) { before + [last] } else { before }
}

proof fn required_part_is_in_order(candidates: Candidates, format: Format, header: [Choice]) {
  require candidates.is_well_formed(), is_in_order(candidates, header)

  spec part = required_part(candidates, header)
  claim is_in_order(candidates, part)
  claim every i: Int {
    has_option(part, i) == (has_option(header, i) and candidates.required.holds(i))
  }

  claim end_of(candidates.list, format, part) <= end_of(candidates.list, format, header)

  if header.last() is some(last) {
    before = header[..header.size - 1]
    shorter = required_part(candidates, before)
    required_part_is_in_order(candidates, format, before)
    prove every i: Int {
      has_option(header, i) == (has_option(before, i) or i == last.index)
    }

    first_offset_grows(
      format,
      candidates.list[last.index].alignment,
      end_of(candidates.list, format, shorter),
      end_of(candidates.list, format, before),
    )
    if candidates.required.holds(last.index) {
      prove every i: Int {
        has_option(part, i) == (has_option(shorter, i) or i == last.index)
      }

      prove every k in 0..shorter.size { has_option(before, shorter[k].index) }
    }
  }
}

proof fn required_part_is_legal(candidates: Candidates, format: Format, header: [Choice]) {
  require candidates.is_well_formed(), is_legal(candidates, format, header)

  spec part = required_part(candidates, header)
  claim is_legal(candidates, format, part)
  claim every k in 0..part.size { candidates.required.holds(part[k].index) }
  claim candidates.owed(candidates.required, :bytes)
    <= format.whole_size(end_of(candidates.list, format, header))

  required_part_is_in_order(candidates, format, header)
  credit_is_total_and_lacking(candidates, header, :bytes)
  prove every choice in header { gain(candidates, choice, :bytes) >= 0 }
  bytes_fit_in_end(candidates.list, format, header)
}

proof fn link_keeps_rival(
  search: Search,
  links: Links,
  before: Links,
  source: Int,
  index: Int,
  placed: OptionSet,
  open: OptionSet,
) {
  require 0 <= source < search.subsets.size
  require any at in 0..links.targets.size {
    links.has_added(before, at, source, index, placed, open)
  }

  spec is_rivals = search.is_rivals_step(search.subsets[source], index)
    and search.is_on_course(placed, open, search.depth)
  claim if is_rivals or search.has_rivals_target(before, 0) { search.has_rivals_target(links, 0) }

  if range_list(0, links.targets.size)
        .find_where(at => links.has_added(before, at, source, index, placed, open))
      is some(at) {
    prove if is_rivals { search.is_rivals_target(links, links.targets[at]) }
  }
}

// Building one subset doesn't disturb the shadows of the smaller ones.
proof fn rivals_target_stays(search: Search, before: Search, links: Links, from: Int) {
  require search.candidates == before.candidates, search.format == before.format
  require search.rival == before.rival, search.depth == before.depth
  require search.subsets == before.subsets, before.arrangements.is_prefix_of(search.arrangements)
  claim if before.has_rivals_target(links, from) { search.has_rivals_target(links, from) }

  // This is the only part of it that reads the arrangements.
  prove every i in 0..before.subsets.size {
    if before.has_shadow(before.subsets[i], before.depth - 1) {
      search.has_shadow(search.subsets[i], search.depth - 1)
    }
  }
}
