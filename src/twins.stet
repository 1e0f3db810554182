// Twins have the same size and alignment, and no other rules, so each can take the other's place in
// any header. Making the lesser need the greater leaves n + 1 subsets of n twins to try, not 2^n.

import ./candidates { Candidate, Candidates }
import ./option_set { Index, OptionSet }

pub fn order_twins(edit candidates: Candidates) {
  var plain = OptionSet {}
  for index in candidates.available.members() {
    if not is_plain(candidates.list[index]) { continue }
    for other in plain.members() {
      if candidates.list[index].size != candidates.list[other].size
          or candidates.list[index].alignment != candidates.list[other].alignment {
        continue
      }

      (greater, lesser) = if precedence(candidates, index) > precedence(candidates, other) {
        (index, other)
      } else {
        (other, index)
      }

      candidates.list[lesser].needs.add(greater)
      candidates.list[greater].dependents.add(lesser)
    }

    plain.add(index)
  }
}

fn is_plain(candidate: Candidate) -> Bool {
  candidate.extra_values.is_empty()
    and candidate.needs.is_empty()
    and candidate.dependents.size() == 1
    and candidate.rivals.is_empty()
}

fn precedence(candidates: Candidates, index: Index) -> (Bool, Int) {
  (candidates.required.has(index), candidates.list[index].value)
}
