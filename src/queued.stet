// An option that's waiting in an outbox, and how far it has got.

import ./plan { Waiting }
import ./request { Option }

pub data Queued {
  // This stays as it was put in, with the entries that have been sent.
  option: Option,
  patience: Size,
}

pub fn Queued.unsent(self) -> Waiting { Waiting { id: @option.id } }
