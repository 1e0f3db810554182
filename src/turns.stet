// The order in which an outbox's due options are tried.

import ./queued { Queued }

// Returns the positions of the due options. They go in the order in which they were put in, except
// that each waits for those that it gives way to. Otherwise one that kept getting entries could
// keep a later one out forever.
pub fn turns(queue: [Queued]) -> List<Size> {
  proved require every queued in queue { not queued.gives_way_to(queued) }
  proved require every at, queued in queue {
    if queued.added_at.left().is_empty() {
      every later in at..queue.size { not queued.gives_way_to(queue[later]) }
    }
  }

  claim are_turns(result, queue, 0)

  var order = List<Size>()
  for at, queued in reverse queue {
    invariant are_turns(order, queue, at)

    if not queued.is_due() { continue }

    // Only an option that has been given entries can give way to a later one.
    last_ahead = if queued.added_at.left().is_empty() {
      none
    } else {
      order.find_last_where(other => queued.gives_way_to(queue[other]))
    }

    order.insert((last_ahead else -1) + 1, at)
  }

  order
}

// Whether this is the order of the due options, from a position on.
pub spec fn are_turns(order: [Size], queue: [Queued], from: Int) -> Bool {
  (every at in order { from <= at < queue.size and queue[at].patience_left == 0 })
    and (every at, queued in queue {
      if at >= from and queued.patience_left == 0 { order.has(at) }
    })
    and every later in 0..order.size {
      every earlier in 0..later { may_be_ahead(order, queue, earlier, later) }
    }
}

// An option is never ahead of one that it gives way to. It's only ahead of one that was put in
// before it if that one is waiting for it, or for another between them.
spec fn may_be_ahead(order: [Size], queue: [Queued], earlier: Int, later: Int) -> Bool {
  (ahead, behind) = (order[earlier], order[later])
  not queue[ahead].gives_way_to(queue[behind])
    and (ahead < behind
      or ahead > behind and any turn in earlier..later {
        order[turn] > behind and queue[behind].gives_way_to(queue[order[turn]])
      })
}
