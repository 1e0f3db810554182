// Finds the best header by a depth-first search, which adds one option at a time. It abandons a
// partial header that couldn't beat the best so far, or that's no better than an earlier one.
//
// Each option goes at the first offset that its alignment allows. Starting later never helps, since
// whatever fits after a later end also fits after an earlier one.

import ./bound { Bound }
import ./candidates { Candidates, prepare }
import ./option_set { Index, OptionSet, only }
import ./plan { Choice }
import ./problem { Problem, max_options }
import ./request { Format, Request }
import ./visited { Visit, Visited }

// A header that's partly built.
data State {
  // The options that could still be added. When one is ruled out, so are its dependents. So if an
  // option is open, each one that it needs has either been placed or is open too.
  open: OptionSet,

  // How many options it has, and the offset at which the last of them ends.
  count: Size = 0,
  end: Size = 0,

  // The bytes that are set aside for the smallest forms of required options that are still open.
  reserved: Size = 0,

  // Its value, and how many of its bytes aren't filler. Both include what's reserved.
  value: Int = 0,
  payload: Size = 0,
}

fn State.new(candidates: Candidates) -> State {
  var state = State { open: candidates.available }
  for index in candidates.required.members() {
    state.reserved += candidates.list[index].size
    state.value += candidates.list[index].value
  }

  state.payload = state.reserved
  state
}

fn State.visit(self) -> Visit {
  Visit { open: @open, value: @value, end: u32(@end), payload: u32(@payload) }
}

// What finished headers are compared by.
data Rank { value: Int, size: Int, payload: Size }

fn Rank.beats(self, other: Rank) -> Bool {
  if @value != other.value { return @value > other.value }
  if @size != other.size { return @size < other.size }
  @payload > other.payload
}

type Search {
  format: Format,
  candidates: Candidates,

  // The largest size that fits in the room and ends on a word boundary.
  limit: Size,
  bound: Bound,
  visited: Visited,

  // The choices that led to the state that's being explored.
  path: [Choice; max_options] = [Choice { index: 0 }; max_options],

  best: Rank? = none,
  best_path: List<Choice> = [],
}

// Returns the options of the best legal header, in their order.
pub fn best_choices(request: Request) -> List<Choice> fails Problem {
  format = request.format
  candidates = prepare(request)
  limit = format.room - (format.start + format.room) % format.word_size
  empty = State.new(candidates)
  if empty.reserved > limit { fail :no_room }

  bound = Bound.new(candidates, limit)
  var search = Search { format, candidates, limit, bound, visited: Visited.new() }
  search.explore(empty)
  if search.best is none { fail :no_room }
  search.best_path
}

// Tries the state as a finished header, and then each way to continue it.
fn Search.explore(edit self, state: State) {
  if not @could_improve(state) { return }
  if state.reserved == 0 { @consider(state) }
  if state.open.is_empty() or not @visited.add(state.visit()) { return }
  for index in state.open.members() { @try_adding(state, index) }
}

// Returns false only if no header that begins with this state beats the best so far.
fn Search.could_improve(self, state: State) -> Bool {
  best = @best else return true
  if not @could_reach(state, @limit, best.value) { return false }

  // It has to be worth more, or be a word shorter, or have less filler.
  @could_reach(state, @limit, best.value + 1)
    or @could_reach(state, best.size - @format.word_size, best.value)
    or @could_reach(state, best.size, best.value, best.payload + 1)
}

// Returns false only if the state can't grow to this much value and payload within this size.
fn Search.could_reach(self, state: State, size: Int, value: Int, payload: Int = 0) -> Bool {
  room = size - state.end - state.reserved
  room >= 0
    and @bound.could_add_payload(state.open, room, payload - state.payload)
    and @bound.could_add_value(state.open, room, value - state.value)
}

fn Search.try_adding(edit self, state: State, index: Index) {
  candidate = @candidates.list[index]
  if state.open.has_any(candidate.needs) { return }

  var next = State {
    ..state,
    open: state.open.without(only(index)).without(candidate.rivals),
    count: state.count + 1,
    end: state.end + candidate.alignment.gap_from(@format.start + state.end) + candidate.size,
  }

  if @candidates.required.has(index) {
    next.reserved -= candidate.size
  } else {
    next.value += candidate.value
    next.payload += candidate.size
  }

  if next.end + next.reserved > @limit { return }

  // Its largest form is tried first, which tends to find a good header sooner.
  var extra = 0
  for value in candidate.extra_values {
    if next.end + next.reserved + candidate.entry_size > @limit { break }
    next.end += candidate.entry_size
    next.value += value
    next.payload += candidate.entry_size
    extra += 1
  }

  loop {
    @path[state.count] = Choice { index, entry_count: candidate.entry_count + extra }
    @explore(next)
    if extra == 0 { return }
    extra -= 1
    next.end -= candidate.entry_size
    next.value -= candidate.extra_values[extra]
    next.payload -= candidate.entry_size
  }
}

// Keeps a finished header if it's the best so far.
fn Search.consider(edit self, state: State) {
  rank = Rank { value: state.value, size: @format.padded_size(state.end), payload: state.payload }
  if @best is some(best) and not rank.beats(best) { return }

  @best = rank
  @best_path.clear()
  @best_path.extend(@path[..state.count])
}
