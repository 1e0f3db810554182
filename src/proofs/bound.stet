// Why no options can add more than the bound says.
//
// Put any price on a byte, and call what something is worth beyond its bytes' price its surplus.
// Options that fit in a room are worth at most the room's price, plus the surplus of every piece
// that has one. At the price of the piece that gets cut, that's just what `most_value` returns.

part of bound

// So much value for so many bytes.
spec data Price { value: Int, bytes: Int }

spec fn Price.surplus(self, value: Int, bytes: Int) -> Int { @bytes * value - @value * bytes }

spec fn Piece.surplus(self, price: Price) -> Int {
  opaque

  price.surplus(@value, @size)
}

// The surplus of an option that's sent with this many further entries.
spec fn surplus_of(candidates: Candidates, index: Int, count: Int, price: Price) -> Int {
  opaque

  candidate = candidates.list.get(index) else return 0
  price.surplus(
    candidate.least(:value) + extra(candidate, count, :value) - candidates.share(index, :value),
    candidate.least(:bytes) + extra(candidate, count, :bytes) - candidates.share(index, :bytes),
  )
}

// The surplus of all of one option's pieces.
spec fn net(pieces: [Piece], index: Int, price: Price) -> Int {
  pieces.sum(piece => if piece.owner.lowest() == index { piece.surplus(price) } else { 0 })
}

// The most surplus that its first few pieces have.
spec fn peak(pieces: [Piece], index: Int, price: Price) -> Int {
  claim result >= 0, result >= net(pieces, index, price)

  if pieces.is_empty() { return 0 }
  max(peak(pieces[..pieces.size - 1], index, price), net(pieces, index, price))
}

// The surplus of those of its pieces that have any.
spec fn profit(pieces: [Piece], index: Int, price: Price) -> Int {
  pieces.sum(piece => if piece.owner.lowest() == index { max(piece.surplus(price), 0) } else { 0 })
}

proof fn peak_is_within_profit(pieces: [Piece], index: Int, price: Price) {
  claim peak(pieces, index, price) <= profit(pieces, index, price)

  if pieces.size > 0 {
    peak_is_within_profit(pieces[..pieces.size - 1], index, price)
  }
}

// Whether the pieces have the same net surplus as some others, and as high a peak.
spec fn stand_in_for(pieces: [Piece], others: [Piece]) -> Bool {
  every price: Price {
    every index in 0..max_options {
      if price.bytes >= 0 {
        net(pieces, index, price) == net(others, index, price)
          and peak(pieces, index, price) >= peak(others, index, price)
      }
    }
  }
}

proof fn denser_has_surplus_too(piece: Piece, denser: Piece, price: Price) {
  require price.bytes >= 0, piece.value * denser.size <= denser.value * piece.size
  claim if piece.surplus(price) >= 0 { denser.surplus(price) >= 0 }
  claim if piece.surplus(price) > 0 { denser.surplus(price) > 0 }

  mul_monotonic(piece.value * denser.size, denser.value * piece.size, price.bytes)
}

proof fn merging_loses_nothing(pieces: [Piece], first: Piece, second: Piece, merged: Piece) {
  require first.owner == second.owner, merged.owner == first.owner
  require first.value * second.size <= second.value * first.size
  require merged.size == first.size + second.size, merged.value == first.value + second.value
  claim stand_in_for(pieces + [merged], pieces + [first] + [second])

  prove every price: Price {
    every index in 0..max_options {
      if price.bytes >= 0 {
        net(pieces + [merged], index, price) == net(pieces + [first] + [second], index, price)
          and peak(pieces + [merged], index, price)
            >= peak(pieces + [first] + [second], index, price)
      }
    }
  } by {
    denser_has_surplus_too(first, second, price)
    adds_a_piece(pieces, first, index, price)
  }
}

proof fn adds_a_piece(pieces: [Piece], piece: Piece, index: Int, price: Price) {
  claim net(pieces + [piece], index, price)
    == net(pieces, index, price)
      + if piece.owner.lowest() == index { piece.surplus(price) } else { 0 }
  claim peak(pieces + [piece], index, price)
    == max(peak(pieces, index, price), net(pieces + [piece], index, price))
}

spec fn fits(candidates: Candidates, index: Int, count: Int, room: Int) -> Bool {
  candidates.available.holds(index)
    and candidates.list.get(index) is some(candidate)
    and candidate.size <= candidates.size_limit
    and 0 <= count <= candidate.extra_values.size
    and candidate.size + extra(candidate, count, :bytes) <= room
}

// Whether the pieces account for each form of the options before `next`, and for that one's forms
// that have fewer than `forms` further entries.
spec fn account_for(
  pieces: [Piece],
  candidates: Candidates,
  room: Int,
  next: Int,
  forms: Int,
) -> Bool {
  every price: Price {
    every index in 0..max_options {
      if price.bytes >= 0 {
        (if index > next or index == next and forms == 0 { net(pieces, index, price) == 0 })
          and (if index == next and forms > 0 {
            net(pieces, index, price) == surplus_of(candidates, index, forms - 1, price)
          })
          and every count: Int {
            if (index < next or index == next and count < forms)
                and fits(candidates, index, count, room) {
              surplus_of(candidates, index, count, price) <= peak(pieces, index, price)
            }
          }
      }
    }
  }
}

// Whether the pieces are in order, and account for every form of every option.
pub spec fn Bound.covers(self, candidates: Candidates, room: Int) -> Bool {
  opaque

  are_in_order(@pieces) and every price: Price {
    every index in 0..max_options {
      every count: Int {
        if price.bytes >= 0 and fits(candidates, index, count, room) {
          surplus_of(candidates, index, count, price) <= profit(@pieces, index, price)
        }
      }
    }
  }
}

spec fn are_in_order(pieces: [Piece]) -> Bool {
  every i in 0..pieces.size {
    every j in 0..i { not pieces[i].is_denser_than(pieces[j]) }
  }
}

proof fn can_be_sorted(pieces: [Piece]) {
  claim every a in pieces {
    every b in pieces {
      every c in pieces {
        not a.is_denser_than(c) or a.is_denser_than(b) or b.is_denser_than(c)
      }
    }
  }
}

proof fn sorted_pieces_cover(bound: Bound, unsorted: [Piece], candidates: Candidates, room: Int) {
  require account_for(unsorted, candidates, room, max_options, 0)
  require is_permutation(bound.pieces, unsorted), are_in_order(bound.pieces)
  claim bound.covers(candidates, room)

  prove every price: Price {
    every index in 0..max_options {
      peak(unsorted, index, price) <= profit(bound.pieces, index, price)
    }
  } by {
    peak_is_within_profit(unsorted, index, price)
  }
}

// What `most_value` returns.
spec fn greedy(pieces: [Piece], open: OptionSet, room: Int) -> Int {
  piece = pieces.first() else return 0
  if not open.has_any(piece.owner) { return greedy(pieces[1..], open, room) }
  if piece.size > room { return piece.value * room / piece.size }
  piece.value + greedy(pieces[1..], open, room - piece.size)
}

// The price of the piece that it cuts.
spec fn price_at(pieces: [Piece], open: OptionSet, room: Int) -> Price {
  claim result.value >= 0, result.bytes > 0
  claim result.value == 0
    or any piece in pieces { result.value == piece.value and result.bytes == piece.size }

  piece = pieces.first() else return Price { value: 0, bytes: 1 }
  if not open.has_any(piece.owner) { return price_at(pieces[1..], open, room) }
  if piece.size > room { return Price { value: piece.value, bytes: piece.size } }
  price_at(pieces[1..], open, room - piece.size)
}

spec fn open_profit(pieces: [Piece], open: OptionSet, price: Price) -> Int {
  pieces.sum(piece => if open.has_any(piece.owner) { max(piece.surplus(price), 0) } else { 0 })
}

proof fn greedy_meets_its_price(pieces: [Piece], open: OptionSet, room: Int) {
  require are_in_order(pieces), room >= 0

  spec price = price_at(pieces, open, room)
  claim open_profit(pieces, open, price) < price.surplus(greedy(pieces, open, room) + 1, room)

  if pieces.first() is some(first) {
    if not open.has_any(first.owner) {
      greedy_meets_its_price(pieces[1..], open, room)
    } else if first.size > room {} else {
      greedy_meets_its_price(pieces[1..], open, room - first.size)
      prove open_profit(pieces, open, price)
        == first.surplus(price) + open_profit(pieces[1..], open, price)
    }
  }
}

spec fn header_profit(pieces: [Piece], header: [Choice], price: Price) -> Int {
  pieces.sum(piece => if has_option(header, piece.owner.lowest()) {
    max(piece.surplus(price), 0)
  } else {
    0
  })
}

// Whether some choices are different open options, each of which is no larger than the limit.
pub spec fn could_be_added(
  candidates: Candidates,
  rest: [Choice],
  open: OptionSet,
  limit: Int,
) -> Bool {
  has_no_duplicates(rest) and every choice in rest {
    open.holds(choice.index)
      and is_on_offer(candidates, choice)
      and amount(candidates.list, choice, :bytes) <= limit
  }
}

proof fn surplus_is_within_profit(
  bound: Bound,
  candidates: Candidates,
  limit: Int,
  open: OptionSet,
  rest: [Choice],
  price: Price,
) {
  require bound.covers(candidates, limit),
    could_be_added(candidates, rest, open, limit),
    price.bytes >= 0
  claim price.surplus(gains(candidates, rest, :value), gains(candidates, rest, :bytes))
    <= header_profit(bound.pieces, rest, price)

  if rest.last() is some(last) {
    before = rest[..rest.size - 1]
    surplus_is_within_profit(bound, candidates, limit, open, before, price)
    count = last.entry_count - candidates.list[last.index].entry_count
    prove fits(candidates, last.index, count, limit)
    prove surplus_of(candidates, last.index, count, price)
      == price.surplus(gain(candidates, last, :value), gain(candidates, last, :bytes))
    prove every i: Int {
      has_option(rest, i) == (has_option(before, i) or i == last.index)
    }

    prove header_profit(bound.pieces, rest, price)
      == header_profit(bound.pieces, before, price) + profit(bound.pieces, last.index, price)
  }
}

pub spec fn Bound.value_limit(self, open: OptionSet, room: Int) -> Int {
  greedy(@pieces, open, room)
}

pub spec fn Bound.payload_limit(self, open: OptionSet) -> Int {
  @pieces.sum(piece => if open.has_any(piece.owner) { Int(piece.size) } else { 0 })
}

pub proof fn value_is_limited(
  bound: Bound,
  candidates: Candidates,
  limit: Int,
  open: OptionSet,
  rest: [Choice],
  room: Int,
) {
  require bound.covers(candidates, limit), could_be_added(candidates, rest, open, limit)
  claim if 0 <= gains(candidates, rest, :bytes) <= room {
    gains(candidates, rest, :value) <= bound.value_limit(open, room)
  }

  (value, bytes) = (gains(candidates, rest, :value), gains(candidates, rest, :bytes))
  if 0 <= bytes <= room {
    price = price_at(bound.pieces, open, room)
    greedy_meets_its_price(bound.pieces, open, room)
    surplus_is_within_profit(bound, candidates, limit, open, rest, price)
    prove header_profit(bound.pieces, rest, price) <= open_profit(bound.pieces, open, price)
  }
}

// At a price of -1 for each byte, with value counting for nothing, a surplus is just a size.
pub proof fn payload_is_limited(
  bound: Bound,
  candidates: Candidates,
  limit: Int,
  open: OptionSet,
  rest: [Choice],
) {
  require bound.covers(candidates, limit), could_be_added(candidates, rest, open, limit)
  claim gains(candidates, rest, :bytes) <= bound.payload_limit(open)

  price = Price { value: -1, bytes: 0 }
  surplus_is_within_profit(bound, candidates, limit, open, rest, price)
}
