// Why a request has no plan.

import ./request { Id }

// The search keeps a set of options in one machine word.
pub const max_options = 64

pub type Problem = too_many_options(Size) | duplicate_id(Id) | no_room

Problem is Shown {
  fn text(self) -> Text {
    match self {
      :too_many_options(count) => "{count} options were offered, and the most is {max_options}"
      :duplicate_id(id) => "two options have the id {id}"
      :no_room => "the required options and their filler don't fit in the header"
    }
  }
}
