// Chooses and orders the optional fields of a small packet header.

pub module

import ./src/filler
import ./src/fitting { find_plan }
import ./src/memory { Memory, outcome_of }
import ./src/outbox
import ./src/plan
import ./src/problem
import ./src/request { enough_states }
import ./src/rules

pub type Alignment = request.Alignment
pub type Blocked = outbox.Blocked
pub type Entries = request.Entries
pub type Field = plan.Field
pub type Filler = filler.Filler
pub type FillerBytes = filler.FillerBytes
pub type Format = request.Format
pub type Id = request.Id
pub type Length = request.Length
pub type Option = request.Option
pub type Outbox = outbox.Outbox
pub type Part = plan.Part
pub type Plan = plan.Plan
pub type PositiveLength = request.PositiveLength
pub type Problem = problem.Problem
pub type Refusal = problem.Refusal
pub type Request = request.Request
pub type Waiting = plan.Waiting

pub const default_max_states: u32 = request.default_max_states
pub const max_options = problem.max_options

// TCP's options, with No-Operation between them and End of Option List after. IPv4's are the same.
pub const tcp: Format = Format {
  room: 40,
  start: 20,
  word_size: 4,
  filler: :bytes(FillerBytes { before_option: 1, at_end: 0 }),
}

// The options of an IPv6 Hop-by-Hop or Destination Options header, after its first two bytes. An
// option has a type, a length byte, and up to 255 bytes of data.
pub const ipv6: Format = Format {
  room: 2046,
  start: 2,
  word_size: 8,
  filler: :pad_n,
  max_option_size: 257,
}

// With the default `max_states`, `fit` never gives up on 16 TCP options, or on 10 of IPv6's.
claim default_max_states >= enough_states(16, tcp.room)
claim default_max_states >= enough_states(10, ipv6.room)

// Returns the most valuable legal header. Of those that tie, it's the shortest, and then the one
// with the least filler.
pub fn fit(request: Request) -> Plan fails Problem {
  spec options = request.options

  // The header keeps all of the request's rules, and no header that does is better.
  claim if succeeds {
    result.format == request.format and rules.is_legal(request, result.fields, result.size)
  }

  claim if succeeds {
    every header: rules.Header {
      if rules.is_legal(request, header.fields, header.size) {
        rules.standing(request, result.fields, result.size)
          >= rules.standing(request, header.fields, header.size)
      }
    }
  }

  claim if succeeds { result.total_value == rules.value_of(result.fields, options) }
  claim if succeeds { not result.is_from_short_list }

  // Nothing is lost, and nothing would be sent twice.
  claim if succeeds {
    every option in options {
      rules.is_accounted_for(option, result.fields, result.waiting)
    }
  }

  claim if succeeds {
    rules.waits_once(result.waiting)
      and every each in result.waiting { rules.is_unsent(each, options, result.fields) }
  }

  claim if succeeds { rules.waits_in_order(result.waiting, options) }

  // A request that has a problem is refused, and a failure names a problem that it really has.
  claim if succeeds {
    every problem: Problem { not rules.has_problem(options, problem) }
  }

  claim if fails problem {
    match problem {
      :no_room => every header: rules.Header {
        not rules.is_legal(request, header.fields, header.size)
      }
      :too_many_states(limit) =>
        limit == request.max_states and limit < enough_states(options.size, request.format.room)
      else => rules.has_problem(options, problem)
    }
  }

  find_plan(request, :best_header)
}

// Remembers the answers to its most recent requests, including those that failed.
pub type Planner {
  memory: Memory<Request>,

  // How many requests it had to search for.
  pub readonly searches: Size = 0,
}

// The capacity is how many different requests it remembers.
pub fn Planner.new(capacity: Size = 64) -> Planner {
  require capacity >= 1

  Planner { memory: Memory.new(capacity) }
}

// Does what `fit` does, with no search or allocation if it remembers an equal request. The plan is
// shared, and stays valid after the planner has forgotten it.
pub fn Planner.fit(edit self, request: Request) -> Frozen<Plan> fails Problem {
  claim if outcome_of(request) returns outcome {
    match outcome {
      :planned(plan) => succeeds and result == plan and fit(request) == plan
      :failed(problem) => fails problem and fit(request) fails problem
    }
  }

  @memory.outcome(request, edit @searches).into_plan()
}
