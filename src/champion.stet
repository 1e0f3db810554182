// The best header of all, found by trying every list of choices. The search's proof follows a
// single rival, and with this one as the rival it covers all the others. None of this is compiled.

import ./candidates { Candidates }
import ./header { has_few_options, is_legal, standing }
import ./layout { Choice }
import ./problem { max_options }
import ./request { Format }

pub spec fn champion(candidates: Candidates, format: Format) -> [Choice] {
  opaque

  best_from(candidates, format, [], max_options, choice_count())
}

pub proof fn champion_is_best(candidates: Candidates, format: Format, header: [Choice]) {
  require candidates.is_well_formed(), is_legal(candidates, format, header)
  claim is_as_good(candidates, format, champion(candidates, format), header)

  has_few_options(candidates, header)
  best_from_is_best(candidates, format, [], max_options, choice_count(), header)
}

// Whether a header is legal and stands as high as another, if the other is legal.
pub spec fn is_as_good(
  candidates: Candidates,
  format: Format,
  header: [Choice],
  other: [Choice],
) -> Bool {
  not is_legal(candidates, format, other)
    or is_legal(candidates, format, header)
      and standing(candidates.list, format, header) >= standing(candidates.list, format, other)
}

// Each choice has a number below this, since its count of entries is a Size.
spec fn choice_count() -> Int { (Size.largest() + 1) * max_options }

spec fn number_of(choice: Choice) -> Int { choice.entry_count * max_options + choice.index }

spec fn numbered(number: Int) -> Choice {
  require 0 <= number < choice_count()

  Choice { index: number % max_options, entry_count: number / max_options }
}

// The best way to add up to `more` choices to a header, if the first has a number below `below`.
spec fn best_from(
  candidates: Candidates,
  format: Format,
  header: [Choice],
  more: Int,
  below: Int,
) -> [Choice] {
  decreases (more, below)

  if more <= 0 or not (0 < below <= choice_count()) { return header }
  longer = best_from(candidates, format, header + [numbered(below - 1)], more - 1, choice_count())
  other = best_from(candidates, format, header, more, below - 1)
  if is_as_good(candidates, format, longer, other) { longer } else { other }
}

proof fn best_from_is_best(
  candidates: Candidates,
  format: Format,
  header: [Choice],
  more: Int,
  below: Int,
  rest: [Choice],
) {
  require rest.size <= more, 0 <= below <= choice_count()
  require every choice in rest { choice.index < max_options }
  require rest.is_empty() or number_of(rest[0]) < below
  decreases (more, below)
  claim is_as_good(
    candidates,
    format,
    best_from(candidates, format, header, more, below),
    header + rest,
  )

  if more <= 0 or below == 0 { return }
  if rest.first() is some(first) and number_of(first) == below - 1 {
    best_from_is_best(candidates, format, header + [first], more - 1, choice_count(), rest[1..])
  } else {
    best_from_is_best(candidates, format, header, more, below - 1, rest)
  }
}
