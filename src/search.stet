// Finds the best header by a depth-first search, which adds one option at a time.
//
// Each option goes at the first offset that its alignment allows. Starting later never helps, since
// whatever fits after a later end also fits after an earlier one.

import ./candidates { Candidates, prepare }
import ./option_set { Index, OptionSet, only }
import ./plan { Choice }
import ./problem { Problem, max_options }
import ./request { Format, Request }
import ./visited { Visit, Visited }

// A header that's partly built.
data State {
  // The options that could still be added. When one is ruled out, so are its dependents. So if an
  // option is open, each one that it needs has either been placed or is open too.
  open: OptionSet,

  // How many options it has, and the offset at which the last of them ends.
  count: Size,
  end: Size,

  value: Int,

  // How many of its bytes aren't filler.
  payload: Size,
}

fn State.visit(self) -> Visit {
  Visit { open: @open, value: @value, end: u32(@end), payload: u32(@payload) }
}

// What finished headers are compared by.
data Rank { value: Int, size: Int, payload: Size }

fn Rank.beats(self, other: Rank) -> Bool {
  if @value != other.value { return @value > other.value }
  if @size != other.size { return @size < other.size }
  @payload > other.payload
}

type Search {
  format: Format,
  candidates: Candidates,

  // The largest size that fits in the room and ends on a word boundary.
  limit: Int,
  visited: Visited,

  // The choices that led to the state that's being explored.
  path: [Choice; max_options] = [Choice { index: 0 }; max_options],

  best: Rank? = none,
  best_path: List<Choice> = [],
}

// Returns the options of the best legal header, in their order.
pub fn best_choices(request: Request) -> List<Choice> fails Problem {
  format = request.format
  candidates = prepare(request)
  limit = format.room - (format.start + format.room) % format.word_size
  if limit < 0 { fail :no_room }

  empty = State { open: candidates.available, count: 0, end: 0, value: 0, payload: 0 }
  var search = Search { format, candidates, limit, visited: Visited.new() }
  search.explore(empty)
  if search.best is none { fail :no_room }
  search.best_path
}

// Tries the state as a finished header, and then each way to continue it.
fn Search.explore(edit self, state: State) {
  if not state.open.has_any(@candidates.required) { @consider(state) }
  if state.open.is_empty() or not @visited.add(state.visit()) { return }
  for index in state.open.members() { @try_adding(state, index) }
}

fn Search.try_adding(edit self, state: State, index: Index) {
  candidate = @candidates.list[index]
  if state.open.has_any(candidate.needs) { return }
  offset = state.end + candidate.alignment.gap_from(@format.start + state.end)
  if offset + candidate.size > @limit { return }

  var next = State {
    open: state.open.without(only(index)).without(candidate.rivals),
    count: state.count + 1,
    end: offset + candidate.size,
    value: state.value + candidate.value,
    payload: state.payload + candidate.size,
  }

  var choice = Choice { index, entry_count: candidate.entry_count }
  @path[state.count] = choice
  @explore(next)
  for value in candidate.extra_values {
    next.end += candidate.entry_size
    if next.end > @limit { return }
    next.value += value
    next.payload += candidate.entry_size
    choice.entry_count += 1
    @path[state.count] = choice
    @explore(next)
  }
}

// Keeps a finished header if it's the best so far.
fn Search.consider(edit self, state: State) {
  rank = Rank { value: state.value, size: @format.padded_size(state.end), payload: state.payload }
  if @best is some(best) and not rank.beats(best) { return }

  @best = rank
  @best_path.clear()
  @best_path.extend(@path[..state.count])
}
