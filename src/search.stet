// Finds the best header by dynamic programming over subsets of the options: first those with one
// option, then those with two, and so on. Each subset keeps its best arrangement for each offset at
// which it can end, and drops any that couldn't beat the best header so far.
//
// Each option goes at the first offset that its alignment allows. Starting later never helps, since
// whatever fits after a later end also fits after an earlier one.
//
// The proof is in three parts: proofs/search.stet shows that what's found is legal, rival.stet that
// nothing better is missed, and states.stet that `max_states` isn't reached early. To read just the
// code, run `stet doc src/search.stet --code`.

part proofs/search, proofs/rival, proofs/states

import ./bound { Bound, could_be_added, payload_is_limited, value_is_limited }
import ./candidates { Candidate, Candidates, Measure }
import ./champion { champion, champion_is_best, is_as_good }
import ./frontier { Arrangement, Frontier, Score, payload_of, score, value_of }
import ./header {
  amount, bytes_fit_in_end, credit_is_total_and_lacking, ends_grow, gains, has_few_options,
  has_option, lacking, credit, credit_is_total_and_owed, end_after, end_of, gain, has_just,
  is_in_order, is_legal, is_on_offer, score_of, standing, total,
}
import ./layout { Choice }
import ./links { Link, Links, Target }
import ./option_set { Index, OptionSet, has_one_more, is_small, only }
import ./problem { Problem, max_options }
import ./request {
  Alignment, Format, enough_states, first_offset_grows, first_offset_is_first,
  whole_sizes_are_apart,
}
import ./twins { order_twins, ordering_loses_nothing, with_ordered_twins, was_legal_before }

// The better the best header so far, the more is dropped. So the search starts with quick passes
// that follow only this many subsets of each size. It stops after a pass that left none out.
const unlimited = Size.largest()
const pass_widths = [1, 16, 256, unlimited]

// Enough for the lists of a usual request, so that they needn't grow.
const usual_count = 32

// Some options that have been placed, in any order.
data Subset {
  placed: OptionSet,

  // The options that could still be added. When one is ruled out, so are its dependents. So if an
  // option is open, each one that it needs has either been placed or is open too.
  open: OptionSet,

  // The latest that it may end, and leave room for the open options that are required.
  last_end: Int,

  // Its arrangements are this range of the search's list, from the shortest up.
  first: u32,
  after: u32,

  // The most value that it might lead to, negated, and its filler. A quick pass follows the lowest.
  priority: (Int, Int) = (Int.max_value(), 0),
}

// What finished headers are compared by.
data Rank { value: Int, size: Int, payload: Int }

fn Rank.beats(self, other: Rank) -> Bool {
  (@value, -@size, @payload) > (other.value, -other.size, other.payload)
}

type Search {
  format: Format,
  candidates: Candidates,
  bound: Bound,

  // The largest size that fits in the room and ends on a word boundary.
  limit: Size,
  max_states: u32,

  // All that this pass has kept, starting with the empty one. Their scores count the smallest form
  // of every required option, even one that's still open.
  arrangements: List<Arrangement> = [],

  // The subsets of the current size, and those of the next.
  subsets: List<Subset> = [],
  larger: List<Subset> = [],

  best: Rank? = none,
  best_choices: List<Choice> = [],

  // Where the best is in `arrangements`, if this pass found it.
  best_at: Size? = none,

  // The header that the proof follows, and how many options the subsets being built have.
  rival: ProofOnly<List<Choice>> = proof_only([]),
  depth: ProofOnly<Size> = proof_only(0),
}

type Scratch { links: Links, frontier: Frontier }

// Any header is enough to show that the required options fit. That search leaves the others out,
// so it's quick even where the best header is hard to find.
pub type Goal = best_header | any_header

// Returns the options of a legal header that meets the goal, in their order.
pub fn find_choices(
  take offered: Candidates,
  format: Format,
  max_states: u32,
  goal: Goal,
) -> List<Choice> fails Problem {
  proved require offered.is_well_formed()
  claim if succeeds { is_legal(offered, format, result) }
  claim if fails problem {
    problem == :no_room
      or problem == :too_many_states(max_states)
        and max_states < enough_states(offered.list.size, format.room)
  }

  claim every other: List<Choice> {
    if succeeds {
      goal == :any_header or is_as_good(offered, format, result, other)
    } else {
      fails :too_many_states(_) or not is_legal(offered, format, other)
    }
  }

  spec unordered = offered
  var candidates = offered
  order_twins(edit candidates)
  spec ordered = candidates
  spec rival = champion(ordered, format)
  prove every other: List<Choice> {
    if is_legal(unordered, format, other) {
      is_legal(ordered, format, rival)
        and standing(ordered.list, format, rival) >= standing(unordered.list, format, other)
    }
  } by {
    ordering_loses_nothing(ordered, unordered, format, other)
    champion_is_best(ordered, format, with_ordered_twins(unordered, other))
  }

  choices = run_passes(candidates, format, max_states, goal, proof_only(rival))
  proof was_legal_before(ordered, unordered, format, choices)
  choices
}

fn run_passes(
  take candidates: Candidates,
  format: Format,
  max_states: u32,
  goal: Goal,
  rival: ProofOnly<List<Choice>>,
) -> List<Choice> fails Problem {
  proved require candidates.is_well_formed()
  claim if succeeds { is_legal(candidates, format, result) }
  claim if fails problem {
    problem == :no_room
      or problem == :too_many_states(max_states)
        and max_states < enough_states(candidates.list.size, format.room)
  }

  claim if is_legal(candidates, format, rival) {
    if succeeds {
      goal == :any_header
        or standing(candidates.list, format, result) >= standing(candidates.list, format, rival)
    } else {
      fails :too_many_states(_)
    }
  }

  spec is_rival_legal = is_legal(candidates, format, rival)
  spec least = if is_rival_legal { required_part(candidates, rival) } else { rival }
  proof if is_rival_legal { required_part_is_legal(candidates, format, rival) }
  required = candidates.required
  options = if goal == :best_header { candidates.available } else { required }
  spec followed = if goal == :best_header { rival } else { least }
  limit = format.room - (format.start + format.room) % format.word_size
  if candidates.requires_oversized() or candidates.reserved(required) > limit { fail :no_room }

  bound = Bound.new(candidates, limit)
  var search = Search { format, candidates, bound, limit, max_states }
  var scratch = Scratch { links: Links.new(), frontier: Frontier.new() }
  search.arrangements.reserve(usual_count)
  search.subsets.reserve(usual_count)
  search.larger.reserve(usual_count)
  for width in pass_widths {
    is_complete = search.run_pass(options, width, edit scratch, proof_only(followed))

    // If any header is legal, then so is one with just the required options, which are far fewer.
    if search.best is none {
      _ = search.run_pass(required, unlimited, edit scratch, proof_only(least))
    }

    if search.best is none { fail :no_room }
    if is_complete or goal == :any_header { return search.best_choices }
  }

  panic("the last pass leaves no subset out")
}

// Searches the subsets of some options, and returns whether it followed all that could be the best.
fn Search.run_pass(
  edit self,
  options: OptionSet,
  width: Size,
  edit scratch: Scratch,
  rival: ProofOnly<List<Choice>>,
) -> Bool {
  proved require @is_between_passes(scratch), can_continue(@candidates, OptionSet {}, options)
  proved require if is_legal(@candidates, @format, rival) {
    every k in 0..rival.size { options.holds(rival[k].index) }
  }

  claim if succeeds { @is_between_passes(scratch) and @rival == rival }
  claim if succeeds and result { @has_matched_rival() }
  claim if succeeds and width == unlimited { result }
  claim if fails problem {
    problem == :too_many_states(@max_states) and not @has_enough_states()
  }

  // The arrangements pass `max_states` by one subset's at most, and the links never do.
  claim @arrangements.size <= @max_states + @limit + 1
  claim before Links.reset(_, count) { count <= old @max_states }

  (@rival, @depth) = (rival, proof_only(0))
  proof if is_legal(@candidates, @format, rival) { has_few_options(@candidates, rival) }
  @arrangements.clear()
  @subsets.clear()
  var empty = @new_subset(OptionSet {}, options), is_complete = true
  @keep(edit empty, Arrangement { score: @required_score() })
  if empty.can_grow() { @subsets.push(empty) }

  spec var built: [OptionSet] = [OptionSet {}]

  // Each round adds an option to every subset.
  for round in 0..@candidates.list.size {
    invariant if is_complete { @is_following_rival(@subsets, round) } else { width < unlimited }
    invariant @is_running(), @are_sound(@subsets), @larger.is_empty(), scratch.frontier.is_empty()
    invariant @has_built_only(built), have_size(@subsets, round)
    invariant every i in 0..built.size { built[i].size() <= round }

    if @subsets.is_empty() { break }
    @depth = proof_only(round + 1)
    most_links = @subsets.sum(subset => subset.open.size())
    proof links_are_few(self)
    proof states_are_few(self, built, most_links)
    @check_states(most_links)
    scratch.links.reset(most_links)
    @link_subsets(edit scratch.links)
    for done, target in scratch.links.targets {
      invariant if is_complete {
        @is_following_rival(@larger, @depth) or @has_rivals_target(scratch.links, done)
      }

      invariant @is_running(),
        @are_sound(@subsets),
        @are_sound(@larger),
        scratch.frontier.is_empty()
      invariant @has_built_only(built), have_size(@larger, round + 1)
      invariant every i in 0..built.size {
        built[i].size() <= round
          or built[i].size() == round + 1
            and any j in 0..done { scratch.links.targets[j].placed == built[i] }
      }

      proof target_has_one_more(self, scratch.links, target, round)
      spec before = self
      @build_subset(target, scratch.links, edit scratch.frontier)

      // Without this, the proof of the first invariant is a long search.
      proof rivals_target_stays(self, before, scratch.links, done + 1)
      spec built = built + [target.placed]
      proof states_are_few(self, built, most_links)
      @check_states(most_links)
    }

    swap(edit @subsets, edit @larger)
    @larger.clear()
    if @subsets.size > width {
      is_complete = false
      keep_most_promising(edit @subsets, width)
    }
  }

  if @best_at.take() is some(at) { @record_choices(at) }
  is_complete
}

fn Search.check_states(self, links: Int) fails Problem {
  if @arrangements.size + links > @max_states { fail :too_many_states(@max_states) }
}

fn Search.required_score(self) -> Score {
  claim result == score_of(@candidates, [])

  var sum: Score = 0
  for index in @candidates.required.members() {
    invariant _rest.left.is_within(@candidates.required)
    invariant sum
        + @candidates.owed(_rest.left, :value) * 65_536
        + @candidates.owed(_rest.left, :bytes)
      == score_of(@candidates, [])

    sum += score(@candidates.list[index].value, @candidates.list[index].size)
  }

  sum
}

fn Search.new_subset(self, placed: OptionSet, open: OptionSet) -> Subset {
  first = u32(@arrangements.size)
  Subset { placed, open, last_end: @limit - @candidates.reserved(open), first, after: first }
}

fn Subset.can_grow(self) -> Bool { @after > @first and not @open.is_empty() }

fn keep_most_promising(edit subsets: List<Subset>, count: Size) {
  claim subsets.size <= old subsets.size, every subset in subsets { (old subsets).has(subset) }

  if count > 1 {
    subsets.sort_by(subset => subset.priority)
  } else if subsets.find_min_by(subset => subset.priority) is some(at) {
    subsets.swap(0, at)
  }

  subsets.truncate(count)
}

// Links each subset to those that have one more option.
fn Search.link_subsets(self, edit links: Links) {
  proved require @is_set_up(), @are_sound(@subsets), links.targets.is_empty()
  claim @has_sound_targets(links)
  claim if any i in 0..@subsets.size { @has_shadow(@subsets[i], @depth - 1) } {
    @has_rivals_target(links, 0)
  }

  for source, subset in @subsets {
    invariant if any i in 0..source { @has_shadow(@subsets[i], @depth - 1) } {
      @has_rivals_target(links, 0)
    }

    open = @still_fitting(subset)
    for index in open.members() {
      invariant @has_sound_targets(links), _rest.left.is_within(open)
      invariant if any i in 0..source { @has_shadow(@subsets[i], @depth - 1) } {
        @has_rivals_target(links, 0)
      }

      invariant if @has_shadow(subset, @depth - 1) {
        _rest.left.holds(@rival[@depth - 1].index) or @has_rivals_target(links, 0)
      }

      candidate = @candidates.list[index]
      if open.has_any(candidate.needs) { continue }
      placed = subset.placed.union(only(index))
      left_open = open.without(placed).without(candidate.rivals)
      prove leads_to(@candidates, subset, index, placed)
      prove can_continue(@candidates, placed, left_open)
      prove if @is_rivals_step(subset, index) { @is_on_course(placed, left_open, @depth) }
      spec before = links
      links.add(source, index, placed, left_open)
      proof link_keeps_rival(self, links, before, source, index, placed, left_open)
    }
  }
}

// Rules out the options that are oversized, or too large to follow even the subset's shortest
// arrangement.
fn Search.still_fitting(self, subset: Subset) -> OptionSet {
  proved require @is_set_up(), @is_sound(subset)
  claim can_continue(@candidates, subset.placed, result), result.is_within(subset.open)
  claim if @has_shadow(subset, @depth - 1) { @is_on_course(subset.placed, result, @depth - 1) }
  claim has_none_oversized(@candidates, result)

  end = Int(@arrangements[subset.first].end)
  var open = subset.open
  optional = subset.open.without(@candidates.required)
  for index in optional.members() {
    invariant can_continue(@candidates, subset.placed, open), open.is_within(subset.open)
    invariant _rest.left.is_within(optional)
    invariant every i in 0..@candidates.list.size {
      if open.holds(i) and @candidates.list[i].size > @candidates.size_limit { _rest.left.holds(i) }
    }

    invariant if @has_shadow(subset, @depth - 1) { @is_on_course(subset.placed, open, @depth - 1) }

    candidate = @candidates.list[index]

    // The two ends are tested apart because a required option might go in this one's gap.
    if candidate.size > @candidates.size_limit
        or end + candidate.size > subset.last_end
        or @end_with(candidate, end) > @limit {
      prove if @has_shadow(subset, @depth - 1) {
        every k in @depth - 1..@rival.size { @rival[k].index != index }
      } by {
        prove every k in @depth - 1..@rival.size { @rival[k].index != index } by {
          rivals_options_fit(self, subset, k)
        }
      }

      open.remove_all(candidate.dependents)
    }
  }

  open
}

// Returns where an option's smallest form ends, if it follows a header that ends at `end`.
inline fn Search.end_with(self, candidate: Candidate, end: Size) -> Size {
  @format.next_offset(candidate.alignment, end) + candidate.size
}

fn Search.build_subset(edit self, target: Target, links: Links, edit frontier: Frontier) {
  proved require @is_running(), @are_sound(@subsets), @are_sound(@larger), frontier.is_empty()
  proved require is_sound_target(@candidates, @subsets, links, target)
  claim @is_running(), @are_sound(@subsets), @are_sound(@larger), frontier.is_empty()
  claim (old @arrangements).is_prefix_of(@arrangements)
  claim @arrangements.size <= old @arrangements.size + @limit + 1
  claim @larger == old @larger
    or @larger.last() is some(last)
      and last.placed == target.placed
      and @larger == old @larger + [last]
  claim if (old self).is_following_rival(old @larger, @depth)
      or (old self).is_rivals_target(links, target) {
    @is_following_rival(@larger, @depth)
  }

  spec is_rivals = @is_rivals_target(links, target)
  var subset = @new_subset(target.placed, target.open)
  for link in links.to(target) {
    invariant if is_rivals {
      @awaits_shadow(frontier) or @has_rivals_link(_rest.remaining())
    }

    @offer_extensions(@subsets[link.source], link.option, subset, edit frontier)
  }

  while frontier.pop() is some(arrangement) {
    invariant @is_running(), @are_sound(@subsets), @are_sound(@larger), @is_sound(subset)
    invariant subset.after == @arrangements.size, (old @arrangements).is_prefix_of(@arrangements)
    invariant every at in subset.first..subset.after {
      every end: Int {
        if frontier.at(end) is not none { @arrangements[at].end <= end }
      }
    }

    invariant every end: Int {
      if frontier.at(end) is not none { subset.after - subset.first <= end }
    }

    invariant if (old self).has_matched_rival() { @has_matched_rival() }
    invariant if is_rivals {
      @has_matched_rival() or @has_shadow(subset, @depth) or @awaits_shadow(frontier)
    }

    invariant @may_keep_all(frontier, subset.placed, subset.last_end)

    @keep(edit subset, arrangement)
  }

  if subset.can_grow() { @larger.push(subset) }
}

// Offers each of a subset's arrangements, followed by each form of an option that fits.
fn Search.offer_extensions(
  self,
  source: Subset,
  index: Index,
  target: Subset,
  edit frontier: Frontier,
) {
  proved require @is_running(),
    @is_sound(source),
    leads_to(@candidates, source, index, target.placed)
  proved require @may_keep_all(frontier, target.placed, target.last_end)
  proved require @is_sound(target), frontier.to_beat == 0
  spec is_rivals =
    @is_rivals_step(source, index) and @is_on_course(target.placed, target.open, @depth)
  claim @may_keep_all(frontier, target.placed, target.last_end)
  claim if is_rivals or @awaits_shadow(old frontier) { @awaits_shadow(frontier) }

  for earlier in source.first..source.after {
    invariant if is_rivals {
      @awaits_shadow(frontier)
        or any at in earlier..source.after { @is_shadow(@arrangements[at], @depth - 1) }
    }

    spec before = @arrangements[earlier]
    proof if is_rivals { rivals_step_fits(self, target, before.end) }
    end = @end_with(@candidates.list[index], @arrangements[earlier].end)
    if end > target.last_end { return }

    @offer_forms(source, earlier, index, end, target, edit frontier)
    prove if is_rivals and @is_shadow(before, @depth - 1) { @awaits_shadow(frontier) } by {
      (candidate, choice) = (@candidates.list[index], @rival[@depth - 1])
      prove choice == choice_of(candidate, index, choice.entry_count - candidate.entry_count)
      prove @has_offered(frontier, before, choice, target.last_end)
    }
  }
}

// Offers one arrangement, followed by each form of an option that fits. The smallest form does, and
// ends at `first_end`.
inline fn Search.offer_forms(
  self,
  source: Subset,
  earlier: u32,
  index: Index,
  first_end: Size,
  target: Subset,
  edit frontier: Frontier,
) {
  proved require @is_running(), @is_sound(source), source.first <= earlier < source.after
  proved require leads_to(@candidates, source, index, target.placed), index < @candidates.list.size
  proved require first_end
    == @format.first_offset(@candidates.list[index].alignment, @arrangements[earlier].end)
      + @candidates.list[index].size
  proved require first_end <= target.last_end
  proved require @may_keep_all(frontier, target.placed, target.last_end)
  claim @may_keep_all(frontier, target.placed, target.last_end)
  claim every end: Int { frontier.score_at(end) >= (old frontier).score_at(end) }
  claim every count in 0..=@candidates.list[index].extra_values.size {
    @has_offered(
      frontier,
      @arrangements[earlier],
      choice_of(@candidates.list[index], index, count),
      target.last_end,
    )
  }

  (candidate, before) = (@candidates.list[index], @arrangements[earlier])
  proof forms_are_on_offer(@candidates, source, index, target.placed)
  added = if @candidates.required.has(index) { 0 } else { score(candidate.value, candidate.size) }
  var end = first_end
  var next = Arrangement {
    score: before.score + added,
    earlier,
    end: u16(end),
    option: u8(index),
    header: proof_only(before.header + [choice_of(candidate, index, 0)]),
  }

  proof extension_may_be_kept(self, source, target, next, choice_of(candidate, index, 0))
  frontier.offer(next)
  for done, value in candidate.extra_values {
    invariant end
      == end_after(@candidates.list, @format, before.end, choice_of(candidate, index, done))
    invariant next.score == @score_after(before, choice_of(candidate, index, done))
    invariant every count in 0..=done {
      @has_offered(frontier, before, choice_of(candidate, index, count), target.last_end)
    }

    proof next_form(self, before, index, done)
    end += candidate.entry_size
    if end > target.last_end { return }
    next.score += score(value, candidate.entry_size)
    next.end = u16(end)
    next.header = proof_only(before.header + [choice_of(candidate, index, done + 1)])
    frontier.offer(next)
  }
}

// Adds an arrangement to the newest subset, unless it can't lead to a better header.
fn Search.keep(edit self, edit subset: Subset, arrangement: Arrangement) {
  proved require @is_running(), @is_sound(subset), subset.after == @arrangements.size
  proved require @may_keep(arrangement, subset.placed, subset.last_end)
  proved require every at in subset.first..subset.after { @arrangements[at].end <= arrangement.end }
  spec is_shadow = (old self).is_on_course((old subset).placed, (old subset).open, old @depth)
    and (old self).is_shadow(arrangement, old @depth)
  claim if (old self).has_matched_rival() { @has_matched_rival() }
  claim if is_shadow { @has_matched_rival() or @has_shadow(subset, @depth) }
  claim @is_running(), @is_sound(subset), subset.after == @arrangements.size
  claim @arrangements == old @arrangements or @arrangements == old @arrangements + [arrangement]

  (value, payload) = (value_of(arrangement.score), payload_of(arrangement.score))
  room = subset.last_end - arrangement.end
  most = value + @bound.most_value(subset.open, room)
  proof if is_shadow and @depth == @rival.size { whole_shadow_matches(self, subset, arrangement) }
  if @best is some(best) and most <= best.value {
    proof if is_shadow and not @has_matched_rival() {
      shadow_is_promising(self, subset, arrangement, best)
    }

    if most < best.value or not @could_win_tie(subset, arrangement, best) { return }
  }

  if not subset.open.has_any(@candidates.required) {
    rank = Rank { value, size: @format.padded_size(arrangement.end), payload }
    proof finished_is_legal(self, subset, arrangement, rank)
    if @best.map(best => rank.beats(best)) else true {
      (@best, @best_at) = (rank, @arrangements.size)
    }
  }

  @arrangements.push(arrangement)
  subset.after += 1
  subset.priority = min(subset.priority, (-most, @limit - room - payload))
}

// Whether the arrangement might reach the best value in fewer words, or in as many with less
// filler.
fn Search.could_win_tie(self, subset: Subset, arrangement: Arrangement, best: Rank) -> Bool {
  claim result == @might_win_tie(subset, arrangement, best)

  missing = best.value - value_of(arrangement.score)
  room = subset.last_end - arrangement.end - (@limit - best.size)
  shorter = room - @format.word_size
  if shorter >= 0 and @bound.most_value(subset.open, shorter) >= missing { return true }

  room >= 0
    and payload_of(arrangement.score) + min(room, @bound.most_payload(subset.open)) > best.payload
    and @bound.most_value(subset.open, room) >= missing
}

// Follows an arrangement back to the empty one.
fn Search.record_choices(edit self, last: Size) {
  proved require @has_true_arrangements(), last < @arrangements.size
  claim @best_choices == @arrangements[last].header

  @best_choices.clear()
  var at = last
  while at != 0 {
    invariant @arrangements[at].header + @best_choices.reversed() == @arrangements[last].header

    arrangement = @arrangements[at]
    candidate = @candidates.list[arrangement.option]
    extra_bytes = arrangement.end - @end_with(candidate, @arrangements[arrangement.earlier].end)
    entry_count = candidate.entry_count + extra_bytes / candidate.entry_size
    proof last_choice_is_known(self, at)
    @best_choices.push(Choice { index: arrangement.option, entry_count })
    at = arrangement.earlier
  }

  @best_choices.reverse()
}
