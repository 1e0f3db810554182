// The order in which an outbox's due options are tried.

import ./queued { Queued }

// Returns the positions of the due options. They go in the order in which they were put in, except
// that each waits for those that it gives way to. Otherwise one that kept getting entries could
// keep a later one out forever.
pub fn turns(queue: [Queued]) -> List<Size> {
  var order = List<Size>()
  for at, queued in reverse queue {
    if not queued.is_due() { continue }
    last_ahead = order.find_last_where(other => queued.gives_way_to(queue[other])) else -1
    order.insert(last_ahead + 1, at)
  }

  order
}
