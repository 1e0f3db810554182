// Remembers the partial headers that the search has explored, so that it can skip any that's no
// better than one of them. This is what makes its cost depend on subsets and not on orders.

import ./option_set { OptionSet }

// Two partial headers with the same open options can be continued in the same ways, except that the
// one that ends first has more room.
pub data Visit { open: OptionSet, value: Int, end: u32, payload: u32 }

// Whether each way to finish the other header does at least as well after this one.
fn Visit.covers(self, other: Visit) -> Bool {
  @end <= other.end
    and (@value > other.value or (@value == other.value and @payload >= other.payload))
}

// A header with no open options can't be continued, so it's never stored.
const vacant = Visit { open: OptionSet {}, value: 0, end: 0, payload: 0 }

const first_size = 32

// This many slots take 96 MiB.
const default_most_slots = 1 << 22

// A hash table with linear probing, which is at most half full. Visits with the same open options
// have the same hash, so one probe sees them all.
pub type Visited { slots: List<Visit>, used: Size, most_slots: Size }

pub fn Visited.new(most_slots: Size = default_most_slots) -> Visited {
  Visited { slots: List.filled(first_size, vacant), used: 0, most_slots }
}

// Records a visit, or returns false if an earlier one covers it.
pub fn Visited.add(edit self, visit: Visit) -> Bool {
  require not visit.open.is_empty()

  var at = @home(visit.open), outdone: Int? = none
  while not @slots[at].open.is_empty() {
    earlier = @slots[at]
    if earlier.open == visit.open {
      if earlier.covers(visit) { return false }
      if visit.covers(earlier) { outdone = at }
    }

    at = @after(at)
  }

  @slots[outdone else at] = visit
  if outdone is none { @used += 1 }
  if 2 * @used > @slots.size { @make_room() }
  true
}

fn Visited.home(self, open: OptionSet) -> Int {
  Int((open.bits *% 0x9e37_79b9_7f4a_7c15).mul_high(u64(@slots.size)))
}

fn Visited.after(self, at: Int) -> Int {
  if at + 1 < @slots.size { at + 1 } else { 0 }
}

// A table that can't grow is emptied. That costs the search time, but can't change its answer.
fn Visited.make_room(edit self) {
  if @slots.size >= @most_slots {
    @slots.fill(vacant)
    @used = 0
    return
  }

  larger = List.filled(min(4 * @slots.size, @most_slots), vacant)
  for visit in replace(edit @slots, larger) {
    if visit.open.is_empty() { continue }
    var at = @home(visit.open)
    while not @slots[at].open.is_empty() { at = @after(at) }
    @slots[at] = visit
  }
}
