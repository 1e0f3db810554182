// What the proofs mean by a legal header and a better one, in terms of the candidates. Here a
// header is a list of choices, each of which goes as early as it can. None of this is compiled.

import ./candidates { Candidate, Candidates, Measure, have_same_shapes }
import ./layout { Choice }
import ./option_set { OptionSet }
import ./problem { max_options }
import ./request { Format }

// The amount in its first few further entries.
pub spec fn extra(candidate: Candidate, count: Int, measure: Measure) -> Int {
  claim result >= 0

  if not (0 <= count <= candidate.extra_values.size) { return 0 }
  if measure == :bytes {
    count * candidate.entry_size
  } else {
    candidate.extra_values[..count].sum()
  }
}

pub spec fn amount(list: [Candidate], choice: Choice, measure: Measure) -> Int {
  candidate = list.get(choice.index) else return 0
  candidate.least(measure) + extra(candidate, choice.entry_count - candidate.entry_count, measure)
}

pub spec fn total(list: [Candidate], header: [Choice], measure: Measure) -> Int {
  header.sum(choice => amount(list, choice, measure))
}

// Where a choice ends, if it follows a header that ends at `end`.
pub spec fn end_after(list: [Candidate], format: Format, end: Int, choice: Choice) -> Int {
  claim result >= end + amount(list, choice, :bytes) >= end

  candidate = list.get(choice.index) else return end
  format.first_offset(candidate.alignment, end) + amount(list, choice, :bytes)
}

pub spec fn end_of(list: [Candidate], format: Format, header: [Choice]) -> Int {
  claim result >= 0

  last = header.last() else return 0
  end_after(list, format, end_of(list, format, header[..header.size - 1]), last)
}

// A better header has a greater standing.
pub spec fn standing(list: [Candidate], format: Format, header: [Choice]) -> (Int, Int, Int) {
  size = format.whole_size(end_of(list, format, header))
  (total(list, header, :value), -size, total(list, header, :bytes))
}

pub spec fn has_option(header: [Choice], index: Int) -> Bool {
  any k in 0..header.size { header[k].index == index }
}

// Whether a choice names an available option within the size limit, and a count of entries that it
// can carry.
pub spec fn is_on_offer(candidates: Candidates, choice: Choice) -> Bool {
  candidates.available.holds(choice.index)
    and candidates.list.get(choice.index) is some(candidate)
    and candidate.size <= candidates.size_limit
    and 0 <= choice.entry_count - candidate.entry_count <= candidate.extra_values.size
}

// Whether a header keeps all the rules but two: it may be too long, or lack required options.
pub spec fn is_in_order(candidates: Candidates, header: [Choice]) -> Bool {
  (every k in 0..header.size { is_on_offer(candidates, header[k]) }) and every k in 0..header.size {
    candidate = candidates.list[header[k].index]
    (every i in 0..max_options {
      if candidate.needs.holds(i) {
        any j in 0..k { header[j].index == i }
      }
    })
      and every later in k + 1..header.size {
        header[later].index != header[k].index and not candidate.rivals.holds(header[later].index)
      }
  }
}

pub spec fn is_legal(candidates: Candidates, format: Format, header: [Choice]) -> Bool {
  is_in_order(candidates, header)
    and (every i in 0..max_options {
      if candidates.required.holds(i) { has_option(header, i) }
    })
    and format.whole_size(end_of(candidates.list, format, header)) <= format.room
}

pub spec fn has_just(header: [Choice], set: OptionSet) -> Bool {
  every i in 0..max_options { set.holds(i) == has_option(header, i) }
}

pub proof fn sets_change_no_standing(
  a: [Candidate],
  b: [Candidate],
  format: Format,
  header: [Choice],
) {
  require have_same_shapes(a, b)
  claim end_of(a, format, header) == end_of(b, format, header)
  claim standing(a, format, header) == standing(b, format, header)

  if header.size > 0 {
    sets_change_no_standing(a, b, format, header[..header.size - 1])
  }
}

// The search counts the smallest form of each required option from the start. This is what a choice
// adds to that.
pub spec fn gain(candidates: Candidates, choice: Choice, measure: Measure) -> Int {
  amount(candidates.list, choice, measure) - candidates.share(choice.index, measure)
}

pub spec fn gains(candidates: Candidates, header: [Choice], measure: Measure) -> Int {
  header.sum(choice => gain(candidates, choice, measure))
}

pub spec fn credit(candidates: Candidates, header: [Choice], measure: Measure) -> Int {
  candidates.owed(candidates.required, measure) + gains(candidates, header, measure)
}

pub spec fn score_of(candidates: Candidates, header: [Choice]) -> Int {
  credit(candidates, header, :value) * 65_536 + credit(candidates, header, :bytes)
}

// The amount in the smallest forms of the required options that a header lacks.
pub spec fn lacking(candidates: Candidates, header: [Choice], measure: Measure) -> Int {
  range_list(0, max_options)
    .sum(i => if has_option(header, i) { 0 } else { candidates.share(i, measure) })
}

pub spec fn has_no_duplicates(header: [Choice]) -> Bool {
  every k in 0..header.size {
    every j in 0..k { header[j].index != header[k].index }
  }
}

pub proof fn credit_is_total_and_lacking(
  candidates: Candidates,
  header: [Choice],
  measure: Measure,
) {
  require has_no_duplicates(header), every choice in header { choice.index < max_options }
  claim credit(candidates, header, measure)
    == total(candidates.list, header, measure) + lacking(candidates, header, measure)

  if header.last() is some(last) {
    before = header[..header.size - 1]
    credit_is_total_and_lacking(candidates, before, measure)

    sum_differs_at(
      range_list(0, max_options),
      last.index,
      i => if has_option(header, i) { 0 } else { candidates.share(i, measure) },
      i => if has_option(before, i) { 0 } else { candidates.share(i, measure) },
    )
  }
}

pub proof fn credit_is_total_and_owed(
  candidates: Candidates,
  header: [Choice],
  open: OptionSet,
  measure: Measure,
) {
  require is_in_order(candidates, header)
  require every i in 0..max_options {
    if candidates.required.holds(i) { open.holds(i) != has_option(header, i) }
  }

  claim credit(candidates, header, measure)
    == total(candidates.list, header, measure) + candidates.owed(open, measure)

  credit_is_total_and_lacking(candidates, header, measure)
}

pub proof fn bytes_fit_in_end(list: [Candidate], format: Format, header: [Choice]) {
  claim 0 <= total(list, header, :bytes) <= end_of(list, format, header)

  if header.size > 0 { bytes_fit_in_end(list, format, header[..header.size - 1]) }
}

pub proof fn ends_grow(list: [Candidate], format: Format, header: [Choice], count: Int) {
  require 0 <= count <= header.size
  claim end_of(list, format, header[..count]) + total(list, header[count..], :bytes)
    <= end_of(list, format, header)
  claim total(list, header[count..], :bytes) >= 0

  if count < header.size { ends_grow(list, format, header[..header.size - 1], count) }
}

pub proof fn has_few_options(candidates: Candidates, header: [Choice]) {
  require is_in_order(candidates, header)
  claim header.size <= candidates.list.size

  pigeonhole_in_range(header, choice => choice.index, 0, candidates.list.size)
}
