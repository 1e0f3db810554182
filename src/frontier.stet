// Picks out the arrangements of a subset that are worth continuing. One that ends later than
// another is only worth it if it has a higher score.

import ./layout { Choice }

// A header's value, and below it how many of its bytes aren't filler. Each option and entry takes a
// byte or more and is worth less than 2^32, so the value of a header that fits is under 2^48.
pub type Score = u64

pub fn score(value: Int, payload: Int) -> Score { u64(value) * 65_536 + u64(payload) }

pub fn value_of(score: Score) -> Int {
  claim result == score / 65_536

  Int(score >> 16)
}

pub fn payload_of(score: Score) -> Int {
  claim result == score % 65_536

  Int(score & 0xffff)
}

// A partial header. It's an earlier one, given by its place in the search's list, and one option.
pub data Arrangement {
  score: Score = 0,
  earlier: u32 = 0,
  end: u16 = 0,
  option: u8 = 0,

  // All of its options, in order.
  header: ProofOnly<List<Choice>> = proof_only([]),
}

// Has the best arrangement that ends at each offset. A score of 0 marks an offset that has none,
// since every option has some payload. Only those from `low` up to `high` can be in use.
pub type Frontier {
  by_end: List<Arrangement> = [],
  low: Int = Int.max_value(),
  high: Size = 0,

  // The score of the last one that was popped.
  pub readonly to_beat: Score = 0,
}
  claim is_in_place(@by_end, @low, @high)

spec fn is_in_place(by_end: [Arrangement], low: Int, high: Int) -> Bool {
  low >= 0 and high <= by_end.size and every end, arrangement in by_end {
    if arrangement.score > 0 { arrangement.end == end and low <= end < high }
  }
}

// The best arrangement that ends at an offset.
pub spec fn Frontier.at(self, end: Int) -> Arrangement? {
  claim if result is some(arrangement) { arrangement.end == end and arrangement.score > 0 }

  if 0 <= end < @by_end.size and @by_end[end].score > 0 { @by_end[end] } else { none }
}

pub spec fn Frontier.score_at(self, end: Int) -> Int { @at(end)?.score else 0 }

pub spec fn Frontier.is_empty(self) -> Bool {
  @to_beat == 0 and every end: Int { @at(end) is none }
}

pub fn Frontier.new() -> Frontier {
  claim result.is_empty()

  Frontier { by_end: List.filled(64, Arrangement {}) }
}

pub inline fn Frontier.offer(edit self, arrangement: Arrangement) {
  claim every at: Int {
    is_better = at == arrangement.end and arrangement.score > (old self).score_at(at)
    @at(at) == if is_better { arrangement } else { (old self).at(at) }
  }

  end = Int(arrangement.end)
  if end >= @by_end.size { @by_end.grow_to(2 * end, Arrangement {}) }
  if arrangement.score > @by_end[end].score { @by_end[end] = arrangement }
  @low = min(@low, end)
  @high = max(@high, end + 1)
}

// Removes and returns the shortest arrangement that's worth continuing. Call it until there's none
// before offering any more.
pub inline fn Frontier.pop(edit self) -> Arrangement? {
  // The one that's returned is removed, along with shorter ones that are no better than the last.
  claim match result {
    some(next) => (old self).at(next.end) == next
      and @to_beat == next.score
      and (every at: Int {
        @at(at) == if at > next.end { (old self).at(at) } else { none }
      })
      and (every at: Int {
        if at < next.end { (old self).score_at(at) <= old @to_beat }
      })
      and next.score > old @to_beat
    none => @is_empty() and every at: Int { (old self).score_at(at) <= old @to_beat }
  }

  while @low < @high {
    invariant every end, before in old @by_end {
      if end < @low { before.score <= @to_beat } else { @by_end[end] == before }
    }

    arrangement = @by_end[@low]
    @by_end[@low].score = 0
    @low += 1
    if arrangement.score > @to_beat {
      @to_beat = arrangement.score
      return arrangement
    }
  }

  (@low, @high, @to_beat) = (Int.max_value(), 0, 0)
  none
}
