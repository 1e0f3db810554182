// Why a request has no plan, or something can't be put in an outbox.

import ./request { Id }

// The search keeps a set of options in one machine word.
pub const max_options = 64

// Here an option counts as required if a required one depends on it.
pub type Problem =
  | too_many_options(Size)
  | duplicate_id(Id)

  // The option depends on itself, directly or through others, so it could never be sent.
  | dependency_cycle(Id)

  // The first option is required, and depends on the second, which wasn't offered.
  | missing_dependency(Id, Id)

  // The option is required, and was offered with fewer entries than its minimum.
  | too_few_entries(Id)

  // Both options are required, and one of them excludes the other.
  | conflict(Id, Id)

  // There's no legal header, even with only the required options.
  | no_room

  // The search gave up at the request's `max_states`.
  | too_many_states(u32)

Problem is Shown {
  fn text(self) -> Text {
    match self {
      :too_many_options(count) => "{count} options were offered, and the most is {max_options}"
      :duplicate_id(id) => "two options have the id {id}"
      :dependency_cycle(id) => "option {id} depends on itself"
      :missing_dependency(id, other) => "option {id} needs option {other}, which wasn't offered"
      :too_few_entries(id) => "option {id} is needed, but has fewer entries than its minimum"
      :conflict(id, other) => "options {id} and {other} are both needed, but can't go together"
      :no_room => "the required options and their filler don't fit in the header"
      :too_many_states(limit) => "the search needs more than max_states, which is {limit}"
    }
  }
}

// Why an outbox won't take an option, or more entries for one.
pub type Refusal =
  // Only a packet's own options can be required. A patience of 0 is the nearest thing.
  | required(Id)
  | already_waiting(Id)

  // The option would depend on itself, directly or through others in the outbox.
  | dependency_cycle(Id)

  // The outbox would hold more than `max_options`, counting its repeats.
  | full(Id)

  // These two refuse entries. A repeat isn't waiting.
  | not_waiting(Id)
  | no_entry_size(Id)

Refusal is Shown {
  fn text(self) -> Text {
    match self {
      :required(id) => "option {id} is required, so it can't wait in an outbox"
      :already_waiting(id) => "an option with the id {id} is already waiting"
      :dependency_cycle(id) => "option {id} would depend on itself"
      :full(id) => "option {id} can't be put in, since the outbox already holds {max_options}"
      :not_waiting(id) => "option {id} isn't waiting, so it can't be given entries"
      :no_entry_size(id) => "option {id} has no entry size, so it can't be given entries"
    }
  }
}
