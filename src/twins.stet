// Twins have the same size and alignment, and no other rules, so each can take the other's place in
// any header. Making the lesser need the greater leaves n + 1 subsets of n twins to try, not 2^n.

part proofs/twins

import ./candidates {
  Candidate, Candidates, has_closed_needs, has_closed_rivals, has_matching_dependents,
  have_same_shapes, is_closed,
}
import ./header {
  end_of, has_no_duplicates, has_option, is_in_order, is_on_offer, total, is_legal,
  sets_change_no_standing, standing,
}
import ./layout { Choice }
import ./option_set { Index, OptionSet, only }
import ./problem { max_options }
import ./request { Format }

pub fn order_twins(edit candidates: Candidates) {
  proved require candidates.is_well_formed()
  claim has_ordered_twins(candidates, old candidates), candidates.is_well_formed()

  spec before = candidates
  var plain = OptionSet {}
  for index in candidates.available.members() {
    invariant _rest.left.has_rest_of(before.available)
    invariant has_ordered_some(candidates, before, _rest.left.lowest(), 0)
    invariant every i in 0..max_options {
      plain.holds(i) == (i < _rest.left.lowest() and is_free(before, i))
    }

    if not is_plain(candidates.list[index], index) { continue }
    for other in plain.members() {
      invariant _rest.left.has_rest_of(plain)
      invariant has_ordered_some(candidates, before, index, _rest.left.lowest())

      if candidates.list[index].size != candidates.list[other].size
          or candidates.list[index].alignment != candidates.list[other].alignment {
        continue
      }

      (greater, lesser) = if precedence(candidates, index) > precedence(candidates, other) {
        (index, other)
      } else {
        (other, index)
      }

      candidates.list[lesser].needs.add(greater)
      candidates.list[greater].dependents.add(lesser)
    }

    plain.add(index)
  }

  proof stays_well_formed(candidates, before)
}

fn is_plain(candidate: Candidate, index: Index) -> Bool {
  candidate.extra_values.is_empty()
    and candidate.needs.is_empty()
    and candidate.dependents.without(only(index)).is_empty()
    and candidate.rivals.is_empty()
}

fn precedence(candidates: Candidates, index: Index) -> (Bool, Int) {
  (candidates.required.has(index), candidates.list[index].value)
}
