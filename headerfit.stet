// Chooses and orders the optional fields of a small packet header.

pub module

import ./src/filler
import ./src/plan { lay_out }
import ./src/problem
import ./src/request
import ./src/search { best_choices }

pub type Alignment = request.Alignment
pub type Entries = request.Entries
pub type Field = plan.Field
pub type Filler = filler.Filler
pub type FillerBytes = filler.FillerBytes
pub type Format = request.Format
pub type Id = request.Id
pub type Length = request.Length
pub type Option = request.Option
pub type Part = plan.Part
pub type Plan = plan.Plan
pub type PositiveLength = request.PositiveLength
pub type Problem = problem.Problem
pub type Request = request.Request
pub type Waiting = plan.Waiting

pub const default_max_states: u32 = request.default_max_states
pub const max_options = problem.max_options

// TCP's options, with No-Operation between them and End of Option List after. IPv4's are the same.
pub const tcp: Format = Format {
  room: 40,
  start: 20,
  word_size: 4,
  filler: :bytes(FillerBytes { before_option: 1, at_end: 0 }),
}

// The options of an IPv6 Hop-by-Hop or Destination Options header, after its first two bytes.
pub const ipv6: Format = Format { room: 2046, start: 2, word_size: 8, filler: :pad_n }

// Returns the most valuable legal header. Of those that tie, it's the shortest, and then the one
// with the least filler.
pub fn fit(request: Request) -> Plan fails Problem { lay_out(request, best_choices(request)) }
