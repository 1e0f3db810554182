// Picks out the arrangements of a subset that are worth continuing. One that ends later than
// another is only worth it if it has a higher score.

// A header's value, and below it how many of its bytes aren't filler. Each option and entry takes a
// byte or more and is worth less than 2^32, so the value of a header that fits is under 2^48.
pub type Score = u64

pub fn score(value: Int, payload: Int) -> Score { u64(value) * 65_536 + u64(payload) }

pub fn value_of(score: Score) -> Int { Int(score >> 16) }

pub fn payload_of(score: Score) -> Int { Int(score & 0xffff) }

// A partial header. It's an earlier one, given by its place in the search's list, and one option.
pub data Arrangement { score: Score = 0, earlier: u32 = 0, end: u16 = 0, option: u8 = 0 }

// Has the best arrangement that ends at each offset. A score of 0 marks an offset that has none,
// since every option has some payload. Only those from `low` up to `high` can be in use.
pub type Frontier {
  by_end: List<Arrangement> = [],
  low: Int = Int.max_value(),
  high: Size = 0,

  // The score of the last one that was popped.
  to_beat: Score = 0,
}

pub fn Frontier.new() -> Frontier { Frontier { by_end: List.filled(64, Arrangement {}) } }

pub inline fn Frontier.offer(edit self, arrangement: Arrangement) {
  end = Int(arrangement.end)
  if end >= @by_end.size { @by_end.grow_to(2 * end, Arrangement {}) }
  if arrangement.score > @by_end[end].score { @by_end[end] = arrangement }
  @low = min(@low, end)
  @high = max(@high, end + 1)
}

// Removes and returns the shortest arrangement that's worth continuing. Call it until there's none
// before offering any more.
pub inline fn Frontier.pop(edit self) -> Arrangement? {
  while @low < @high {
    arrangement = @by_end[@low]
    @by_end[@low].score = 0
    @low += 1
    if arrangement.score > @to_beat {
      @to_beat = arrangement.score
      return arrangement
    }
  }

  (@low, @high, @to_beat) = (Int.max_value(), 0, 0)
  none
}
