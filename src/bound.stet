// An upper limit on the value that some options can add in a given number of bytes.
//
// It ignores filler, dependencies and exclusions, and lets a fraction of an option be sent. The
// best that can then be done is to take bytes in order of their value.

part proofs/bound

import ./candidates { Candidates }
import ./header { amount, extra, gain, gains, has_no_duplicates, has_option, is_on_offer }
import ./layout { Choice }
import ./option_set { OptionSet, only }
import ./problem { max_options }

// A run of one option's bytes, among which its value is spread evenly. It's no larger than the
// room, so its size is under 2^16 and its value under 2^48, and such a product fits in a u64.
data Piece { owner: OptionSet, size: u64, value: u64 } where 1 <= size < 1 << 16 and value < 1 << 48

fn Piece.is_denser_than(self, other: Piece) -> Bool { @value * other.size > other.value * @size }

// The pieces are in order, with the most value for each byte first.
pub type Bound { pieces: List<Piece> }

// This leaves out the smallest forms of required options, which the search counts from the start.
pub fn Bound.new(candidates: Candidates, room: Size) -> Bound {
  proved require candidates.is_well_formed()
  claim result.covers(candidates, room)

  var bound = Bound { pieces: [] }
  bound.pieces.reserve(2 * candidates.list.size)
  for index in candidates.available.members() {
    invariant _rest.left.has_rest_of(candidates.available)
    invariant account_for(bound.pieces, candidates, room, _rest.left.lowest(), 0)

    candidate = candidates.list[index]
    if candidate.size > min(room, candidates.size_limit) { continue }

    owner = only(index)
    if not candidates.required.has(index) {
      bound.add(Piece { owner, size: u64(candidate.size), value: u64(candidate.value) })
    }

    var size = candidate.size
    for done, value in candidate.extra_values {
      invariant size == candidate.size + extra(candidate, done, :bytes)
      invariant account_for(bound.pieces, candidates, room, index, done + 1)

      size += candidate.entry_size
      if size > room { break }
      bound.add(Piece { owner, size: u64(candidate.entry_size), value })
    }
  }

  spec unsorted = bound.pieces
  proof can_be_sorted(unsorted)
  bound.pieces.sort_with((a, b) => a.is_denser_than(b))
  proof sorted_pieces_cover(bound, unsorted, candidates, room)
  bound
}

// An entry can't be sent without what comes before it, so if it's as dense, they make one piece.
fn Bound.add(edit self, piece: Piece) {
  claim stand_in_for(@pieces, old @pieces + [piece])

  var merged = piece
  while @pieces.last() is some(last)
      and last.owner == piece.owner
      and not last.is_denser_than(merged) {
    // Merging changes nothing that the proof of the bound needs.
    invariant merged.owner == piece.owner, stand_in_for(@pieces + [merged], old @pieces + [piece])

    spec later = merged
    merged.size += last.size
    merged.value += last.value
    proof merging_loses_nothing(@pieces[..@pieces.size - 1], last, later, merged)
    prove @pieces == @pieces[..@pieces.size - 1] + [last]
    _ = @pieces.pop()
  }

  @pieces.push(merged)
}

pub fn Bound.most_value(self, open: OptionSet, room: Size) -> Int {
  claim result == @value_limit(open, room)

  var total = u64(0), left = u64(room)
  for piece in @pieces {
    if not open.has_any(piece.owner) { continue }
    if piece.size > left { return Int(total + piece.value * left / piece.size) }
    total += piece.value
    left -= piece.size
  }

  Int(total)
}

// Returns how many bytes the options could add if there were room for them all.
pub fn Bound.most_payload(self, open: OptionSet) -> Int {
  claim result == @payload_limit(open)

  @pieces.sum(piece => if open.has_any(piece.owner) { Int(piece.size) } else { 0 })
}
