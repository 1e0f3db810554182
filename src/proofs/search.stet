// Why each header that the search finds is legal.

part of search

spec fn Search.is_set_up(self) -> Bool {
  @candidates.is_well_formed()
    and @bound.covers(@candidates, @limit)
    and (@format.start + @limit) % @format.word_size == 0
    and @limit <= @format.room < @limit + @format.word_size
    and @candidates.owed(@candidates.required, :bytes) <= @limit
    and has_none_oversized(@candidates, @candidates.required)
}

spec fn has_none_oversized(candidates: Candidates, set: OptionSet) -> Bool {
  every i in 0..candidates.list.size {
    if set.holds(i) { candidates.list[i].size <= candidates.size_limit }
  }
}

// Whether any open option could follow the placed ones, once those that it needs have.
spec fn can_continue(candidates: Candidates, placed: OptionSet, open: OptionSet) -> Bool {
  (every i in 0..max_options {
    if candidates.required.holds(i) { placed.holds(i) or open.holds(i) }
  })
    and every i in 0..max_options {
      if open.holds(i) {
        i < candidates.list.size
          and candidates.available.holds(i)
          and not placed.holds(i)
          and every j in 0..candidates.list.size {
            if placed.holds(j) {
              not candidates.list[j].rivals.holds(i)
            } else {
              open.holds(j) or not candidates.list[i].needs.holds(j)
            }
          }
      }
    }
}

// Whether an arrangement has its header's end and score.
spec fn is_true(candidates: Candidates, format: Format, arrangement: Arrangement) -> Bool {
  opaque

  header = arrangement.header
  is_in_order(candidates, header)
    and arrangement.end == end_of(candidates.list, format, header)
    and arrangement.score == score_of(candidates, header)
}

// Whether an arrangement is one option more than one of the first `count`, or else is the first.
spec fn links_back(arrangements: [Arrangement], count: Int, arrangement: Arrangement) -> Bool {
  header = arrangement.header
  if count == 0 { return header.is_empty() }
  header.size > 0
    and arrangement.earlier < count <= arrangements.size
    and arrangements[arrangement.earlier].header == header[..header.size - 1]
    and header[header.size - 1].index == arrangement.option
}

spec fn Search.has_true_arrangements(self) -> Bool {
  every at in 0..@arrangements.size {
    is_true(@candidates, @format, @arrangements[at])
      and links_back(@arrangements, at, @arrangements[at])
  }
}

spec fn belongs_to(arrangement: Arrangement, placed: OptionSet, last_end: Int) -> Bool {
  has_just(arrangement.header, placed) and arrangement.end <= last_end
}

spec fn Search.is_sound(self, subset: Subset) -> Bool {
  can_continue(@candidates, subset.placed, subset.open)
    and subset.placed.is_below(@candidates.list.size)
    and subset.last_end == @limit - @candidates.owed(subset.open, :bytes)
    and subset.first <= subset.after <= @arrangements.size
    and every at in subset.first..subset.after {
      belongs_to(@arrangements[at], subset.placed, subset.last_end)
        and every later in at..subset.after { @arrangements[at].end <= @arrangements[later].end }
    }
}

spec fn Search.are_sound(self, subsets: [Subset]) -> Bool {
  every i in 0..subsets.size { @is_sound(subsets[i]) }
}

// Whether `best` is the rank of a legal header that can be recovered.
spec fn Search.has_true_best(self) -> Bool {
  best = @best else return @best_at is none
  if best.size < 0 or (@format.start + best.size) % @format.word_size != 0 { return false }
  if @best_at is some(at) {
    at < @arrangements.size and is_rank_of(@candidates, @format, best, @arrangements[at].header)
  } else {
    is_rank_of(@candidates, @format, best, @best_choices)
  }
}

spec fn is_rank_of(candidates: Candidates, format: Format, rank: Rank, header: [Choice]) -> Bool {
  opaque

  is_legal(candidates, format, header)
    and rank.standing() == standing(candidates.list, format, header)
}

spec fn Rank.standing(self) -> (Int, Int, Int) { (@value, -@size, @payload) }

// Whether an option can be added to a subset, to give these placed options.
spec fn leads_to(candidates: Candidates, subset: Subset, index: Int, placed: OptionSet) -> Bool {
  opaque

  subset.open.holds(index)
    and index < candidates.list.size
    and candidates.list[index].size <= candidates.size_limit
    and candidates.list[index].needs.is_within(subset.placed)
    and every i in 0..max_options { placed.holds(i) == (subset.placed.holds(i) or i == index) }
}

spec fn is_sound_target(
  candidates: Candidates,
  subsets: [Subset],
  links: Links,
  target: Target,
) -> Bool {
  can_continue(candidates, target.placed, target.open)
    and target.placed.is_below(candidates.list.size)
    and not links.all_to(target).is_empty()
    and every link in links.all_to(target) {
      link.source < subsets.size
        and leads_to(candidates, subsets[link.source], link.option, target.placed)
    }
}

spec fn Search.has_sound_targets(self, links: Links) -> Bool {
  every i in 0..links.targets.size {
    is_sound_target(@candidates, @subsets, links, links.targets[i])
  }
}

// Whether an arrangement could be the next in the list, as one of a subset's.
spec fn Search.may_keep(self, arrangement: Arrangement, placed: OptionSet, last_end: Int) -> Bool {
  is_true(@candidates, @format, arrangement)
    and links_back(@arrangements, @arrangements.size, arrangement)
    and belongs_to(arrangement, placed, last_end)
}

spec fn Search.may_keep_all(self, frontier: Frontier, placed: OptionSet, last_end: Int) -> Bool {
  every end: Int {
    if frontier.at(end) is some(arrangement) {
      @arrangements.size > 0 and @may_keep(arrangement, placed, last_end)
    }
  }
}

proof fn extension_is_in_order(
  candidates: Candidates,
  subset: Subset,
  header: [Choice],
  choice: Choice,
  placed: OptionSet,
) {
  require candidates.is_well_formed(), can_continue(candidates, subset.placed, subset.open)
  require is_in_order(candidates, header), has_just(header, subset.placed)
  require leads_to(candidates, subset, choice.index, placed), is_on_offer(candidates, choice)
  claim is_in_order(candidates, header + [choice]), has_just(header + [choice], placed)
}

// An arrangement's score is its header's totals, with what it still owes.
proof fn score_splits(
  candidates: Candidates,
  format: Format,
  header: [Choice],
  placed: OptionSet,
  open: OptionSet,
) {
  require candidates.is_well_formed(), can_continue(candidates, placed, open)
  require is_in_order(candidates, header), has_just(header, placed)
  claim every measure: Measure {
    credit(candidates, header, measure)
      == total(candidates.list, header, measure) + candidates.owed(open, measure)
  } by {
    credit_is_total_and_owed(candidates, header, open, measure)
  }

  claim 0 <= total(candidates.list, header, :bytes) <= end_of(candidates.list, format, header)

  bytes_fit_in_end(candidates.list, format, header)
}

proof fn finished_is_legal(search: Search, subset: Subset, arrangement: Arrangement, rank: Rank) {
  require search.is_set_up(), search.is_sound(subset)
  require search.may_keep(arrangement, subset.placed, subset.last_end)
  require every i in 0..max_options {
    not (subset.open.holds(i) and search.candidates.required.holds(i))
  }

  require rank.value == arrangement.score / 65_536, rank.payload == arrangement.score % 65_536
  require rank.size == search.format.whole_size(arrangement.end)
  claim is_rank_of(search.candidates, search.format, rank, arrangement.header)

  (candidates, format) = (search.candidates, search.format)
  unfold is_true(candidates, format, arrangement)
  score_splits(candidates, format, arrangement.header, subset.placed, subset.open)
  prove candidates.owed(subset.open, :bytes) == 0 and candidates.owed(subset.open, :value) == 0
  first_offset_is_first(
    format,
    Alignment { multiple: format.word_size },
    arrangement.end,
    search.limit,
  )
}

spec fn Search.is_between_passes(self, scratch: Scratch) -> Bool {
  @is_set_up()
    and @best_at is none
    and @has_true_best()
    and @larger.is_empty()
    and scratch.frontier.is_empty()
}

spec fn Search.is_running(self) -> Bool {
  @is_set_up() and @has_true_arrangements() and @has_true_best()
}

// An option with this many entries more than its fewest.
spec fn choice_of(candidate: Candidate, index: Index, count: Int) -> Choice {
  Choice { index, entry_count: (candidate.entry_count + count).clamp(0, Size.largest()) }
}

spec fn Search.score_after(self, before: Arrangement, choice: Choice) -> Int {
  opaque

  before.score + gain(@candidates, choice, :value) * 65_536 + gain(@candidates, choice, :bytes)
}

// Whether the frontier has something as good as an arrangement that's followed by a choice, unless
// that ends too late.
spec fn Search.has_offered(
  self,
  frontier: Frontier,
  before: Arrangement,
  choice: Choice,
  last_end: Int,
) -> Bool {
  end = end_after(@candidates.list, @format, before.end, choice)
  end > last_end or frontier.score_at(end) >= @score_after(before, choice)
}

proof fn forms_are_on_offer(
  candidates: Candidates,
  source: Subset,
  index: Index,
  placed: OptionSet,
) {
  require candidates.is_well_formed(), can_continue(candidates, source.placed, source.open)
  require leads_to(candidates, source, index, placed), index < candidates.list.size

  spec candidate = candidates.list[index]
  claim every count in 0..=candidate.extra_values.size {
    is_on_offer(candidates, choice_of(candidate, index, count))
  }
}

// What one more entry adds, and that further ones end later still.
proof fn next_form(search: Search, before: Arrangement, index: Index, count: Int) {
  require search.candidates.is_well_formed(), index < search.candidates.list.size
  require 0 <= count < search.candidates.list[index].extra_values.size

  spec list = search.candidates.list
  spec candidate = list[index]
  spec end = end_after(list, search.format, before.end, choice_of(candidate, index, count))
  claim end_after(list, search.format, before.end, choice_of(candidate, index, count + 1))
    == end + candidate.entry_size
  claim search.score_after(before, choice_of(candidate, index, count + 1))
    == search.score_after(before, choice_of(candidate, index, count))
      + candidate.extra_values[count] * 65_536
      + candidate.entry_size
  claim every more in count + 1..=candidate.extra_values.size {
    end_after(list, search.format, before.end, choice_of(candidate, index, more))
      >= end + candidate.entry_size
  }
}

proof fn extension_may_be_kept(
  search: Search,
  source: Subset,
  target: Subset,
  next: Arrangement,
  choice: Choice,
) {
  require search.is_running(), search.is_sound(source), source.first <= next.earlier < source.after
  require leads_to(search.candidates, source, choice.index, target.placed),
    next.end <= target.last_end
  require next.option == choice.index, is_on_offer(search.candidates, choice)
  require next.header == search.arrangements[next.earlier].header + [choice]
  require next.end == end_after(
    search.candidates.list,
    search.format,
    search.arrangements[next.earlier].end,
    choice,
  )
  require next.score == search.score_after(search.arrangements[next.earlier], choice)
  claim search.may_keep(next, target.placed, target.last_end)

  before = search.arrangements[next.earlier]
  unfold is_true(search.candidates, search.format, before)
  extension_is_in_order(search.candidates, source, before.header, choice, target.placed)
  prove next.end == end_of(search.candidates.list, search.format, next.header)
  prove next.score == score_of(search.candidates, next.header)
}

// An arrangement's last option has the count of entries that its size implies.
proof fn last_choice_is_known(search: Search, at: Int) {
  require search.has_true_arrangements(), 0 < at < search.arrangements.size
  claim {
    arrangement = search.arrangements[at]
    before = search.arrangements[arrangement.earlier]
    choice = arrangement.header[arrangement.header.size - 1]
    candidate = search.candidates.list[choice.index]
    bytes =
      arrangement.end - search.format.first_offset(candidate.alignment, before.end) - candidate.size
    choice.entry_count == candidate.entry_count + bytes / candidate.entry_size
  }

  unfold is_true(search.candidates, search.format, search.arrangements[at])
}
