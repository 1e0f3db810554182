// An upper limit on the value that some options can add in a given number of bytes.
//
// It ignores filler, dependencies and exclusions, and lets a fraction of an option be sent. The
// best that can then be done is to take bytes in order of their value.

import ./candidates { Candidate, Candidates }
import ./option_set { OptionSet, only }

// A run of one option's bytes, among which its value is spread evenly. It's no larger than the
// room, so its size is under 2^16 and its value under 2^48, and such a product fits in a u64.
data Piece { owner: OptionSet, size: u64, value: u64 }

fn Piece.is_denser_than(self, other: Piece) -> Bool { @value * other.size > other.value * @size }

// The pieces are in order, with the most value for each byte first.
pub type Bound { pieces: List<Piece> }

// This leaves out the smallest forms of required options, which the search counts from the start.
pub fn Bound.new(candidates: Candidates, room: Size) -> Bound {
  var bound = Bound { pieces: [] }
  bound.pieces.reserve(2 * candidates.list.size)
  for index in candidates.available.members() {
    candidate = candidates.list[index]
    if candidate.size > room { continue }

    owner = only(index)
    if not candidates.required.has(index) {
      bound.add(Piece { owner, size: u64(candidate.size), value: u64(candidate.value) })
    }

    var size = candidate.size
    for value in candidate.extra_values {
      size += candidate.entry_size
      if size > room { break }
      bound.add(Piece { owner, size: u64(candidate.entry_size), value })
    }
  }

  bound.pieces.sort_with((a, b) => a.is_denser_than(b))
  bound
}

// An entry can't be sent without what comes before it, so if it's as dense, they make one piece.
fn Bound.add(edit self, piece: Piece) {
  var merged = piece
  while @pieces.last() is some(last)
      and last.owner == piece.owner
      and not last.is_denser_than(merged) {
    merged.size += last.size
    merged.value += last.value
    _ = @pieces.pop()
  }

  @pieces.push(merged)
}

pub fn Bound.most_value(self, open: OptionSet, room: Size) -> Int {
  var total = u64(0), left = u64(room)
  for piece in @pieces {
    if not open.has_any(piece.owner) { continue }
    if piece.size > left { return Int(total + piece.value * left / piece.size) }
    total += piece.value
    left -= piece.size
  }

  Int(total)
}

// Returns how many bytes the options could add if there were room for them all.
pub fn Bound.most_payload(self, open: OptionSet) -> Int {
  @pieces.sum(piece => if open.has_any(piece.owner) { Int(piece.size) } else { 0 })
}
