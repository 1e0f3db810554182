// Why ordering the twins changes no answer.

part of twins

spec fn is_free(candidates: Candidates, i: Int) -> Bool {
  candidates.available.holds(i)
    and candidates.list.get(i) is some(candidate)
    and candidate.extra_values.is_empty()
    and every j in 0..max_options {
      not candidate.needs.holds(j)
        and not candidate.rivals.holds(j)
        and candidate.dependents.holds(j) == (j == i)
    }
}

// Whether two options are twins, and the first is the greater.
spec fn outranks(candidates: Candidates, i: Int, j: Int) -> Bool {
  (list, required) = (candidates.list, candidates.required)
  is_free(candidates, i)
    and is_free(candidates, j)
    and list[i].size == list[j].size
    and list[i].alignment == list[j].alignment
    and (required.holds(i), list[i].value, -i) > (required.holds(j), list[j].value, -j)
}

// Whether the only change is that each twin needs the greater ones.
pub spec fn has_ordered_twins(ordered: Candidates, before: Candidates) -> Bool {
  keeps_the_rest(ordered, before) and every i in 0..before.list.size {
    every j in 0..max_options {
      (now, was) = (ordered.list[i], before.list[i])
      now.needs.holds(j) == (was.needs.holds(j) or outranks(before, j, i))
        and now.dependents.holds(j) == (was.dependents.holds(j) or outranks(before, i, j))
    }
  }
}

// The same, for the twins before `next`, and the pairs of that one with those before `other`.
spec fn has_ordered_some(ordered: Candidates, before: Candidates, next: Int, other: Int) -> Bool {
  keeps_the_rest(ordered, before) and every i in 0..before.list.size {
    every j in 0..max_options {
      (now, was) = (ordered.list[i], before.list[i])
      is_done = max(i, j) < next or max(i, j) == next and min(i, j) < other
      now.needs.holds(j) == (was.needs.holds(j) or is_done and outranks(before, j, i))
        and now.dependents.holds(j)
          == (was.dependents.holds(j) or is_done and outranks(before, i, j))
    }
  }
}

spec fn keeps_the_rest(ordered: Candidates, before: Candidates) -> Bool {
  ordered.available == before.available
    and ordered.required == before.required
    and ordered.size_limit == before.size_limit
    and have_same_shapes(ordered.list, before.list)
    and every i in 0..before.list.size { ordered.list[i].rivals == before.list[i].rivals }
}

proof fn stays_well_formed(ordered: Candidates, before: Candidates) {
  require before.is_well_formed(), has_ordered_twins(ordered, before)
  claim ordered.is_well_formed()

  (list, size) = (ordered.list, before.list.size)

  prove every i in 0..size {
    every j in 0..size {
      if is_free(before, i) and before.list[j].rivals.holds(i) { false }
    }
  }

  prove has_closed_needs(list)
  prove has_matching_dependents(list)
  prove is_closed(list, ordered.required)
  prove is_closed(list, ordered.available)
  prove has_closed_rivals(list)
}

pub proof fn was_legal_before(
  ordered: Candidates,
  before: Candidates,
  format: Format,
  header: [Choice],
) {
  require has_ordered_twins(ordered, before), is_legal(ordered, format, header)
  claim is_legal(before, format, header)
  claim standing(ordered.list, format, header) == standing(before.list, format, header)

  sets_change_no_standing(ordered.list, before.list, format, header)
}

// The same choice, but with each of two twins in place of the other.
spec fn exchange(list: [Candidate], choice: Choice, a: Index, b: Index) -> Choice {
  if choice.index != a and choice.index != b { return choice }
  index = if choice.index == a { b } else { a }
  Choice { index, entry_count: list.get(index)?.entry_count else 0 }
}

spec fn exchanged(list: [Candidate], header: [Choice], a: Index, b: Index) -> [Choice] {
  opaque

  claim result.size == header.size
  claim every k in 0..header.size { result[k] == exchange(list, header[k], a, b) }

  header.map(choice => exchange(list, choice, a, b))
}

proof fn exchange_changes_only_value(
  candidates: Candidates,
  format: Format,
  header: [Choice],
  greater: Index,
  lesser: Index,
) {
  require outranks(candidates, greater, lesser), has_no_duplicates(header)
  require every k in 0..header.size { is_on_offer(candidates, header[k]) }

  spec list = candidates.list
  spec after = exchanged(list, header, greater, lesser)
  spec difference = list[greater].value - list[lesser].value
  claim end_of(list, format, after) == end_of(list, format, header)
  claim total(list, after, :bytes) == total(list, header, :bytes)
  claim total(list, after, :value)
    == total(list, header, :value)
      + (if has_option(header, lesser) { difference } else { 0 })
      - (if has_option(header, greater) { difference } else { 0 })

  if header.last() is some(last) {
    before = header[..header.size - 1]
    exchange_changes_only_value(candidates, format, before, greater, lesser)
    prove after
      == exchanged(list, before, greater, lesser) + [exchange(list, last, greater, lesser)]
    prove every i: Int {
      has_option(header, i) == (has_option(before, i) or i == last.index)
    }

    prove not has_option(before, last.index)
  }
}

// A greater twin can take a lesser one's place, and give it its own if it has one.
proof fn exchange_is_no_worse(
  candidates: Candidates,
  format: Format,
  header: [Choice],
  greater: Index,
  lesser: Index,
) {
  require candidates.is_well_formed(), is_legal(candidates, format, header)
  require outranks(candidates, greater, lesser), has_option(header, lesser)

  spec after = exchanged(candidates.list, header, greater, lesser)
  claim is_legal(candidates, format, after)
  claim standing(candidates.list, format, after) >= standing(candidates.list, format, header)

  exchange_changes_only_value(candidates, format, header, greater, lesser)
  list = candidates.list
  prove every i in 0..list.size {
    not (list[i].needs.holds(greater)
      or list[i].needs.holds(lesser)
      or list[i].rivals.holds(greater)
      or list[i].rivals.holds(lesser))
  }

  prove every k in 0..header.size { is_on_offer(candidates, after[k]) }
  prove is_in_order(candidates, after)
  prove every i: Int {
    if i != greater and i != lesser { has_option(after, i) == has_option(header, i) }
  }
}

// Makes exchanges until each twin follows all the greater ones. That's already so before position
// `at`, and for the option there as far as the twins before `twin` go.
spec fn tidied(candidates: Candidates, header: [Choice], at: Int, twin: Int) -> [Choice] {
  decreases (header.size - at, max_options - twin)

  if not (0 <= at < header.size and twin >= 0) { return header }
  if twin >= max_options { return tidied(candidates, header, at + 1, 0) }
  if not should_move_up(candidates, header, at, twin) {
    return tidied(candidates, header, at, twin + 1)
  }

  tidied(candidates, exchanged(candidates.list, header, twin, header[at].index), at, twin + 1)
}

spec fn should_move_up(candidates: Candidates, header: [Choice], at: Int, twin: Int) -> Bool {
  0 <= at < header.size
    and outranks(candidates, twin, header[at].index)
    and every j in 0..at { header[j].index != twin }
}

spec fn is_tidy(candidates: Candidates, header: [Choice], at: Int, twin: Int) -> Bool {
  every k in 0..header.size {
    every i in 0..max_options {
      if k < at or k == at and i < twin { not should_move_up(candidates, header, k, i) }
    }
  }
}

proof fn tidied_is_no_worse(
  candidates: Candidates,
  format: Format,
  header: [Choice],
  at: Int,
  twin: Int,
) {
  require candidates.is_well_formed(), is_legal(candidates, format, header)
  require at >= 0, twin >= 0, is_tidy(candidates, header, at, twin)
  decreases (header.size - at, max_options - twin)

  spec after = tidied(candidates, header, at, twin)
  claim is_legal(candidates, format, after), is_tidy(candidates, after, after.size, 0)
  claim standing(candidates.list, format, after) >= standing(candidates.list, format, header)

  if at >= header.size { return }
  if twin >= max_options {
    tidied_is_no_worse(candidates, format, header, at + 1, 0)
  } else if not should_move_up(candidates, header, at, twin) {
    tidied_is_no_worse(candidates, format, header, at, twin + 1)
  } else {
    next = exchanged(candidates.list, header, twin, header[at].index)
    exchange_is_no_worse(candidates, format, header, twin, header[at].index)
    prove every k in 0..at { next[k] == header[k] }
    prove is_tidy(candidates, next, at, twin + 1)
    tidied_is_no_worse(candidates, format, next, at, twin + 1)
  }
}

// A header with its twins in order.
pub spec fn with_ordered_twins(candidates: Candidates, header: [Choice]) -> [Choice] {
  tidied(candidates, header, 0, 0)
}

pub proof fn ordering_loses_nothing(
  ordered: Candidates,
  before: Candidates,
  format: Format,
  header: [Choice],
) {
  require before.is_well_formed(),
    has_ordered_twins(ordered, before),
    is_legal(before, format, header)

  spec tidy = with_ordered_twins(before, header)
  claim is_legal(ordered, format, tidy)
  claim standing(ordered.list, format, tidy) >= standing(before.list, format, header)

  tidied_is_no_worse(before, format, header, 0, 0)
  sets_change_no_standing(ordered.list, before.list, format, tidy)
}
