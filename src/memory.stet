// Remembers how the most recent searches ended, for a planner or an outbox.

import lru { Lru }
import ./fitting { find_plan }
import ./plan { Plan }
import ./problem { Problem }
import ./request { Request }

// All that a search depends on, so that equal questions have the same answer.
pub trait Question: Key + Copy + Owned {
  spec can_be_asked(self) -> Bool { true }

  answer(self) -> Plan fails Problem
    proved require @can_be_asked()
}

pub Request is Question {
  fn answer(self) -> Plan fails Problem { find_plan(self, :best_header) }
}

pub type Outcome = planned(Frozen<Plan>) | failed(Problem)

pub fn outcome_of<Q: Question>(question: Q) -> Outcome {
  proved require question.can_be_asked()
  claim match result {
    :planned(plan) => question.answer() == plan
    :failed(problem) => question.answer() fails problem
  }

  plan = question.answer() catch problem { return :failed(problem) }
  :planned(Frozen.of(plan))
}

pub fn Outcome.into_plan(take self) -> Frozen<Plan> fails Problem {
  match take self {
    :planned(plan) => plan
    :failed(problem) => fail problem
  }
}

pub type Memory<Q: Question> { pub readonly outcomes: Lru<Q, Outcome> }
  claim lru.is_well_formed(@outcomes)
  claim every entry in @outcomes.entries {
    entry.key.can_be_asked() and entry.value == outcome_of(entry.key)
  }

// The capacity is how many different questions it remembers.
pub fn Memory.new(capacity: Size) -> Memory<Q> {
  require capacity >= 1

  Memory { outcomes: Lru.new(max_entries: capacity, max_weight: 0) }
}

// Only searches if it doesn't remember an equal question, and then adds one to `searches`.
pub fn Memory.outcome(edit self, question: Q, edit searches: Size) -> Outcome {
  proved require question.can_be_asked()
  claim result == outcome_of(question)

  if @outcomes.find_index(question) is some(at) { return @outcomes.value(at) }

  outcome = outcome_of(question)
  searches += 1
  _ = @outcomes.put(question, outcome, weight: 0)
  outcome
}
