// Holds options from one packet to the next, until they're sent or withdrawn.

import ../headerfit { fit }
import ./plan { Plan, Waiting, continued }
import ./problem { Problem, Refusal }
import ./queued { Queued }
import ./request { Id, Option, Request }

pub type Outbox {
  // These are in the order in which they were put in.
  queue: List<Queued> = [],
}

pub fn Outbox.new() -> Outbox { Outbox {} }

// Adds an option. Its patience is how many packets may leave it out before it's due.
pub fn Outbox.put(edit self, take option: Option, patience: Size) fails Refusal {
  id = option.id
  if option.is_required { fail :required(id) }
  if @position(id) is not none { fail :already_waiting(id) }
  if @with_dependencies(option.depends_on).has(id) { fail :dependency_cycle(id) }

  @queue.push(Queued { option, patience })
}

// Returns what hasn't been sent, in the order in which it was put in.
pub fn Outbox.waiting(self) -> List<Waiting> { @queue.map(queued => queued.unsent()) }

// Takes an option out and returns what of it was unsent, or returns none if it isn't waiting.
pub fn Outbox.withdraw(edit self, id: Id) -> Waiting? {
  at = try @position(id)
  @queue.remove(at).unsent()
}

// Returns the best header for the request's options and the outbox's together. What's in it counts
// as sent, and leaves the outbox.
pub fn Outbox.next_packet(edit self, request: Request) -> Plan fails Problem {
  plan = continued(fit(@added_to(request)), @waiting())
  @queue = @queue.filter_map(queued => queued.after(plan.fields))
  plan
}

fn Outbox.added_to(self, request: Request) -> Request {
  Request { ..request, options: request.options + @queue.map(queued => queued.offered()) }
}

fn Outbox.position(self, id: Id) -> Int? { @queue.find_where(queued => queued.option.id == id) }

// Returns these ids, with all that they depend on through the options that are here.
fn Outbox.with_dependencies(self, take ids: List<Id>) -> Set<Id> {
  var found = Set<Id>()
  while ids.pop() is some(id) {
    if found.add(id) { ids.extend(@dependencies_of(id)) }
  }

  found
}

fn Outbox.dependencies_of(self, id: Id) -> [Id] {
  at = @position(id) else return []
  @queue[at].option.depends_on
}
