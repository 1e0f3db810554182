// Why ordering the twins changes no answer.

part of twins

spec fn is_free(candidates: Candidates, i: Int) -> Bool {
  candidates.available.holds(i)
    and candidates.list.get(i) is some(candidate)
    and candidate.extra_values.is_empty()
    and every j in 0..max_options {
      not candidate.needs.holds(j)
        and not candidate.rivals.holds(j)
        and candidate.dependents.holds(j) == (j == i)
    }
}

// Whether two options are twins, and the first is the greater.
spec fn outranks(candidates: Candidates, i: Int, j: Int) -> Bool {
  (list, required) = (candidates.list, candidates.required)
  is_free(candidates, i)
    and is_free(candidates, j)
    and list[i].size == list[j].size
    and list[i].alignment == list[j].alignment
    and (required.holds(i), list[i].value, -i) > (required.holds(j), list[j].value, -j)
}

// Whether the only change is that each twin needs the greater ones.
pub spec fn has_ordered_twins(ordered: Candidates, before: Candidates) -> Bool {
  keeps_the_rest(ordered, before) and every i in 0..before.list.size {
    every j in 0..max_options {
      (now, was) = (ordered.list[i], before.list[i])
      now.needs.holds(j) == (was.needs.holds(j) or outranks(before, j, i))
        and now.dependents.holds(j) == (was.dependents.holds(j) or outranks(before, i, j))
    }
  }
}

// The same, for the twins before `next`, and the pairs of that one with those before `other`.
spec fn has_ordered_some(ordered: Candidates, before: Candidates, next: Int, other: Int) -> Bool {
  keeps_the_rest(ordered, before) and every i in 0..before.list.size {
    every j in 0..max_options {
      (now, was) = (ordered.list[i], before.list[i])
      is_done = max(i, j) < next or max(i, j) == next and min(i, j) < other
      now.needs.holds(j) == (was.needs.holds(j) or is_done and outranks(before, j, i))
        and now.dependents.holds(j)
          == (was.dependents.holds(j) or is_done and outranks(before, i, j))
    }
  }
}

spec fn keeps_the_rest(ordered: Candidates, before: Candidates) -> Bool {
  ordered.available == before.available
    and ordered.required == before.required
    and have_same_shapes(ordered.list, before.list)
    and every i in 0..before.list.size { ordered.list[i].rivals == before.list[i].rivals }
}

proof fn stays_well_formed(ordered: Candidates, before: Candidates) {
  require before.is_well_formed(), has_ordered_twins(ordered, before)
  claim ordered.is_well_formed()

  (list, size) = (ordered.list, before.list.size)
  prove every i in 0..size {
    every j in 0..size {
      if before.list[i].needs.holds(j) { not is_free(before, i) and not is_free(before, j) }
    }
  }

  prove every i in 0..size {
    every j in 0..size {
      if is_free(before, i) and before.list[j].rivals.holds(i) { false }
    }
  }

  prove has_closed_needs(list)
  prove has_matching_dependents(list)
  prove is_closed(list, ordered.required)
  prove is_closed(list, ordered.available)
  prove has_closed_rivals(list)
}

pub proof fn was_legal_before(
  ordered: Candidates,
  before: Candidates,
  format: Format,
  header: [Choice],
) {
  require has_ordered_twins(ordered, before), is_legal(ordered, format, header)
  claim is_legal(before, format, header)
  claim standing(ordered.list, format, header) == standing(before.list, format, header)

  sets_change_no_standing(ordered.list, before.list, format, header)
}
