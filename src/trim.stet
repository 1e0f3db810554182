// Leaves out the entries that couldn't fit in a header, so that a packet needn't copy them all.

part proofs/trim

import ./plan { Field }
import ./problem { Problem }
import ./request { Entries, Format, Id, Option, Request, has_unique_ids }
import ./rules { Header, depends, field_value, has_problem, is_legal, is_offered, value_of }

// Returns the option with these entries in place of its own, up to the first that couldn't fit.
// That one stays so that a plan lists it as waiting.
pub fn trimmed(option: Option, values: [u32], format: Format) -> Option {
  claim is_trimmed(result, option, values, format)

  entries = option.entries else return option
  count = min(values.size, option.entries_within(format.largest_field()) + 1)

  // If it had enough entries for its minimum, it still has, and they still don't fit.
  minimum = if values.size < entries.minimum {
    entries.minimum
  } else {
    min(entries.minimum, count)
  }

  Option { ..option, entries: Entries { size: entries.size, values: values[..count], minimum } }
}

pub spec fn is_trimmed(offer: Option, option: Option, values: [u32], format: Format) -> Bool {
  Option { ..offer, entries: option.entries } == option and match option.entries {
    none => offer.entries is none
    some(all) => offer.entries is some(kept)
      and kept.size == all.size
      and kept.values.is_prefix_of(values)
      and (kept.values.size <= 1
        or option.size + (kept.values.size - 1) * all.size <= format.largest_field())
      and (kept.values.size == values.size
        or kept.values.size > 0
          and option.size + kept.values.size * all.size > format.largest_field())
      and kept.minimum
        == if values.size < all.minimum { all.minimum } else { min(all.minimum, kept.values.size) }
  }
}
