// Finds the best header by dynamic programming over subsets of the options: first those with one
// option, then those with two, and so on. Each subset keeps its best arrangement for each offset at
// which it can end, and drops any that couldn't beat the best header so far.
//
// Each option goes at the first offset that its alignment allows. Starting later never helps, since
// whatever fits after a later end also fits after an earlier one.

part proofs/search

import ./bound { Bound }
import ./candidates { Candidate, Candidates, Measure }
import ./frontier { Arrangement, Frontier, Score, payload_of, score, value_of }
import ./header {
  bytes_fit_in_end, credit, credit_is_total_and_owed, end_after, end_of, gain, has_just,
  is_in_order, is_legal, is_on_offer, score_of, standing, total,
}
import ./links { Links, Target }
import ./option_set { Index, OptionSet, only }
import ./plan { Choice }
import ./problem { Problem, max_options }
import ./request { Alignment, Format, first_offset_grows }
import ./twins { order_twins, was_legal_before }

// The better the best header so far, the more is dropped. So the search starts with quick passes
// that follow only this many subsets of each size. It stops after a pass that left none out.
const unlimited = 1 << 56
const pass_widths = [1, 16, 256, unlimited]

// Enough for the lists of a usual request, so that they needn't grow.
const usual_count = 32

// Some options that have been placed, in any order.
data Subset {
  placed: OptionSet,

  // The options that could still be added. When one is ruled out, so are its dependents. So if an
  // option is open, each one that it needs has either been placed or is open too.
  open: OptionSet,

  // The latest that it may end, and leave room for the open options that are required.
  last_end: Int,

  // Its arrangements are this range of the search's list, from the shortest up.
  first: u32,
  after: u32,

  // The most value that it might lead to, negated, and its filler. A quick pass follows the lowest.
  priority: (Int, Int) = (Int.max_value(), 0),
}

// What finished headers are compared by.
data Rank { value: Int, size: Int, payload: Int }

fn Rank.beats(self, other: Rank) -> Bool {
  (@value, -@size, @payload) > (other.value, -other.size, other.payload)
}

type Search {
  format: Format,
  candidates: Candidates,
  bound: Bound,

  // The largest size that fits in the room and ends on a word boundary.
  limit: Size,
  max_states: u32,

  // All that this pass has kept, starting with the empty one. Their scores count the smallest form
  // of every required option, even one that's still open.
  arrangements: List<Arrangement> = [],

  // The subsets of the current size, and those of the next.
  subsets: List<Subset> = [],
  larger: List<Subset> = [],

  best: Rank? = none,
  best_choices: List<Choice> = [],

  // Where the best is in `arrangements`, if this pass found it.
  best_at: Size? = none,
}

type Scratch { links: Links, frontier: Frontier }

// Returns the options of the best legal header, in their order.
pub fn best_choices(take offered: Candidates, format: Format, max_states: u32) -> List<Choice>
    fails Problem {
  proved require offered.is_well_formed()
  claim if succeeds { is_legal(offered, format, result) }
  claim if fails problem {
    problem == :no_room or problem == :too_many_states(max_states)
  }

  spec unordered = offered
  var candidates = offered
  order_twins(edit candidates)
  spec ordered = candidates
  choices = run_passes(candidates, format, max_states)
  proof was_legal_before(ordered, unordered, format, choices)
  choices
}

fn run_passes(take candidates: Candidates, format: Format, max_states: u32) -> List<Choice>
    fails Problem {
  proved require candidates.is_well_formed()
  claim if succeeds { is_legal(candidates, format, result) }
  claim if fails problem {
    problem == :no_room or problem == :too_many_states(max_states)
  }

  (available, required) = (candidates.available, candidates.required)
  limit = format.room - (format.start + format.room) % format.word_size
  if candidates.reserved(required) > limit { fail :no_room }

  bound = Bound.new(candidates, limit)
  var search = Search { format, candidates, bound, limit, max_states }
  var scratch = Scratch { links: Links.new(), frontier: Frontier.new() }
  search.arrangements.reserve(usual_count)
  search.subsets.reserve(usual_count)
  search.larger.reserve(usual_count)
  for width in pass_widths {
    invariant search.is_between_passes(scratch)

    is_complete = search.run_pass(available, width, edit scratch)

    // If any header is legal, then so is one with just the required options, which are far fewer.
    if search.best is none { _ = search.run_pass(required, unlimited, edit scratch) }
    if search.best is none { fail :no_room }
    if is_complete { return search.best_choices }
  }

  panic("the last pass leaves no subset out")
}

// Searches the subsets of some options, and returns whether it followed all that could be the best.
fn Search.run_pass(edit self, options: OptionSet, width: Size, edit scratch: Scratch) -> Bool {
  proved require @is_between_passes(scratch), can_continue(@candidates, OptionSet {}, options)
  claim if succeeds { @is_between_passes(scratch) }
  claim if fails problem { problem == :too_many_states(@max_states) }

  @arrangements.clear()
  @subsets.clear()
  var empty = @new_subset(OptionSet {}, options), is_complete = true
  @keep(edit empty, Arrangement { score: @required_score() })
  if empty.can_grow() { @subsets.push(empty) }

  // Each round adds an option to every subset.
  for _ in 0..@candidates.list.size {
    invariant @is_running(), @are_sound(@subsets), @larger.is_empty(), scratch.frontier.is_empty()

    if @subsets.is_empty() { break }
    most_links = @subsets.sum(subset => subset.open.size())
    @check_states(most_links)
    scratch.links.reset(most_links)
    @link_subsets(edit scratch.links)
    for target in scratch.links.targets {
      invariant @is_running(),
        @are_sound(@subsets),
        @are_sound(@larger),
        scratch.frontier.is_empty()

      @build_subset(target, scratch.links, edit scratch.frontier)
      @check_states(most_links)
    }

    swap(edit @subsets, edit @larger)
    @larger.clear()
    if @subsets.size > width {
      is_complete = false
      keep_most_promising(edit @subsets, width)
    }
  }

  if @best_at.take() is some(at) { @record_choices(at) }
  is_complete
}

fn Search.check_states(self, links: Int) fails Problem {
  if @arrangements.size + links > @max_states { fail :too_many_states(@max_states) }
}

fn Search.required_score(self) -> Score {
  claim result == score_of(@candidates, [])

  var sum: Score = 0
  for index in @candidates.required.members() {
    invariant _rest.left.is_within(@candidates.required)
    invariant sum
        + @candidates.owed(_rest.left, :value) * 65_536
        + @candidates.owed(_rest.left, :bytes)
      == score_of(@candidates, [])

    sum += score(@candidates.list[index].value, @candidates.list[index].size)
  }

  sum
}

fn Search.new_subset(self, placed: OptionSet, open: OptionSet) -> Subset {
  first = u32(@arrangements.size)
  Subset { placed, open, last_end: @limit - @candidates.reserved(open), first, after: first }
}

fn Subset.can_grow(self) -> Bool { @after > @first and not @open.is_empty() }

fn keep_most_promising(edit subsets: List<Subset>, count: Size) {
  claim every subset in subsets { (old subsets).has(subset) }

  if count > 1 {
    subsets.sort_by(subset => subset.priority)
  } else if subsets.find_min_by(subset => subset.priority) is some(at) {
    subsets.swap(0, at)
  }

  subsets.truncate(count)
}

// Links each subset to those that have one more option.
fn Search.link_subsets(self, edit links: Links) {
  proved require @is_set_up(), @are_sound(@subsets), links.targets.is_empty()
  claim @has_sound_targets(links)

  for source, subset in @subsets {
    invariant @has_sound_targets(links)

    open = @still_fitting(subset)
    for index in open.members() {
      invariant @has_sound_targets(links), _rest.left.is_within(open)

      candidate = @candidates.list[index]
      if open.has_any(candidate.needs) { continue }
      placed = subset.placed.union(only(index))
      left_open = open.without(placed).without(candidate.rivals)
      prove leads_to(@candidates, subset, index, placed)
      prove can_continue(@candidates, placed, left_open)
      links.add(source, index, placed, left_open)
    }
  }
}

// Rules out the options that are too large to follow even the subset's shortest arrangement.
fn Search.still_fitting(self, subset: Subset) -> OptionSet {
  proved require @is_set_up(), @is_sound(subset)
  claim can_continue(@candidates, subset.placed, result), result.is_within(subset.open)

  end = Int(@arrangements[subset.first].end)
  var open = subset.open
  optional = subset.open.without(@candidates.required)
  for index in optional.members() {
    invariant can_continue(@candidates, subset.placed, open), open.is_within(subset.open)
    invariant _rest.left.is_within(optional)

    candidate = @candidates.list[index]

    // The two are tested apart because a required option might go in this one's gap.
    if end + candidate.size > subset.last_end or @end_with(candidate, end) > @limit {
      open.remove_all(candidate.dependents)
    }
  }

  open
}

// Returns where an option's smallest form ends, if it follows a header that ends at `end`.
inline fn Search.end_with(self, candidate: Candidate, end: Size) -> Size {
  @format.next_offset(candidate.alignment, end) + candidate.size
}

fn Search.build_subset(edit self, target: Target, links: Links, edit frontier: Frontier) {
  proved require @is_running(), @are_sound(@subsets), @are_sound(@larger), frontier.is_empty()
  proved require is_sound_target(@candidates, @subsets, links, target)
  claim @is_running(), @are_sound(@subsets), @are_sound(@larger), frontier.is_empty()

  var subset = @new_subset(target.placed, target.open)
  for link in links.to(target) {
    invariant @may_keep_all(frontier, subset.placed, subset.last_end)
    invariant every each in _rest.remaining() { links.all_to(target).has(each) }

    @offer_extensions(@subsets[link.source], link.option, subset, edit frontier)
  }

  while frontier.pop() is some(arrangement) {
    invariant @is_running(), @are_sound(@subsets), @are_sound(@larger), @is_sound(subset)
    invariant subset.after == @arrangements.size
    invariant @may_keep_all(frontier, subset.placed, subset.last_end)

    @keep(edit subset, arrangement)
  }

  if subset.can_grow() { @larger.push(subset) }
}

// Offers each of a subset's arrangements, followed by each form of an option that fits.
fn Search.offer_extensions(
  self,
  source: Subset,
  index: Index,
  target: Subset,
  edit frontier: Frontier,
) {
  proved require @is_running(),
    @is_sound(source),
    leads_to(@candidates, source, index, target.placed)
  proved require @may_keep_all(frontier, target.placed, target.last_end)
  claim @may_keep_all(frontier, target.placed, target.last_end)

  candidate = @candidates.list[index]
  added = if @candidates.required.has(index) { 0 } else { score(candidate.value, candidate.size) }
  for earlier in source.first..source.after {
    invariant @may_keep_all(frontier, target.placed, target.last_end)

    before = @arrangements[earlier]
    var end = @end_with(candidate, before.end)
    if end > target.last_end { return }

    var next = Arrangement {
      score: before.score + added,
      earlier,
      end: u16(end),
      option: u8(index),
      header: proof_only(before.header + [choice_of(candidate, index, 0)]),
    }

    proof extension_may_be_kept(self, source, target, next, choice_of(candidate, index, 0))
    frontier.offer(next)
    for done, value in candidate.extra_values {
      invariant @may_keep_all(frontier, target.placed, target.last_end)
      invariant @are_end_and_score(before, choice_of(candidate, index, done), end, next.score)
      invariant next.earlier == earlier, next.option == index

      end += candidate.entry_size
      if end > target.last_end { break }
      next.score += score(value, candidate.entry_size)
      next.end = u16(end)
      next.header = proof_only(before.header + [choice_of(candidate, index, done + 1)])
      proof extension_may_be_kept(self, source, target, next, choice_of(candidate, index, done + 1))
      frontier.offer(next)
    }
  }
}

// Adds an arrangement to the newest subset, unless it can't lead to a better header.
fn Search.keep(edit self, edit subset: Subset, arrangement: Arrangement) {
  proved require @is_running(), @is_sound(subset), subset.after == @arrangements.size
  proved require @may_keep(arrangement, subset.placed, subset.last_end)
  claim @is_running(), @is_sound(subset), subset.after == @arrangements.size
  claim @arrangements == old @arrangements or @arrangements == old @arrangements + [arrangement]

  (value, payload) = (value_of(arrangement.score), payload_of(arrangement.score))
  room = subset.last_end - arrangement.end
  most = value + @bound.most_value(subset.open, room)
  if @best is some(best) and most <= best.value {
    if most < best.value or not @could_win_tie(subset, arrangement, best) { return }
  }

  if not subset.open.has_any(@candidates.required) {
    rank = Rank { value, size: @format.padded_size(arrangement.end), payload }
    proof finished_is_legal(self, subset, arrangement, rank)
    if @best.map(best => rank.beats(best)) else true {
      (@best, @best_at) = (rank, @arrangements.size)
    }
  }

  @arrangements.push(arrangement)
  subset.after += 1
  subset.priority = min(subset.priority, (-most, @limit - room - payload))
}

// Whether the arrangement might reach the best value in fewer words, or in as many with less
// filler.
fn Search.could_win_tie(self, subset: Subset, arrangement: Arrangement, best: Rank) -> Bool {
  missing = best.value - value_of(arrangement.score)
  room = subset.last_end - arrangement.end - (@limit - best.size)
  shorter = room - @format.word_size
  if shorter >= 0 and @bound.most_value(subset.open, shorter) >= missing { return true }

  room >= 0
    and payload_of(arrangement.score) + min(room, @bound.most_payload(subset.open)) > best.payload
    and @bound.most_value(subset.open, room) >= missing
}

// Follows an arrangement back to the empty one.
fn Search.record_choices(edit self, last: Size) {
  proved require @has_true_arrangements(), last < @arrangements.size
  claim @best_choices == @arrangements[last].header

  @best_choices.clear()
  var at = last
  while at != 0 {
    invariant at < @arrangements.size
    invariant @arrangements[at].header + @best_choices.reversed() == @arrangements[last].header

    arrangement = @arrangements[at]
    candidate = @candidates.list[arrangement.option]
    extra_bytes = arrangement.end - @end_with(candidate, @arrangements[arrangement.earlier].end)
    entry_count = candidate.entry_count + extra_bytes / candidate.entry_size
    proof last_choice_is_known(self, at)
    @best_choices.push(Choice { index: arrangement.option, entry_count })
    at = arrangement.earlier
  }

  @best_choices.reverse()
}
