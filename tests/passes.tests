// Requests that the search's quick passes get wrong, so that its later ones decide the answer.

import random { Rng }
import ../headerfit { Alignment, Option, Request, fit, tcp }
import ./compare { expect_best }
import ./model { best_score_by_bytes, legal_score }

// A row has an option's size, its alignment's multiple and remainder, and its value.
fn tcp_request(rows: [(Int, Int, Int, u32)]) -> Request {
  options = List.filled_by(rows.size, id => {
    (size, multiple, remainder, value) = rows[id]
    Option { id, size, value, alignment: Alignment { multiple, remainder } }
  })

  Request { format: tcp, options }
}

// A search that stopped after following 256 subsets of each size would get 1,039 and 958.
test "the last pass finds headers that all the quick ones miss" {
  thirteen = tcp_request([
    (5, 2, 1, 90),
    (5, 8, 7, 97),
    (2, 8, 6, 97),
    (1, 4, 0, 90),
    (4, 4, 0, 94),
    (1, 4, 3, 91),
    (5, 4, 0, 96),
    (5, 8, 6, 91),
    (2, 4, 0, 90),
    (1, 8, 0, 100),
    (4, 4, 1, 97),
    (5, 4, 3, 96),
    (4, 2, 1, 93),
  ])

  fourteen = tcp_request([
    (4, 8, 1, 95),
    (3, 8, 1, 96),
    (5, 8, 6, 95),
    (4, 8, 3, 100),
    (1, 8, 1, 97),
    (1, 4, 1, 95),
    (4, 2, 0, 90),
    (3, 2, 1, 93),
    (4, 2, 1, 95),
    (4, 2, 1, 96),
    (5, 8, 0, 91),
    (5, 4, 2, 98),
    (4, 8, 4, 93),
    (5, 8, 4, 93),
  ])

  expect fit(thirteen).total_value == 1041 and fit(fourteen).total_value == 960
  for request in [thirteen, fourteen] { expect_best(request, best_score_by_bytes(request)) }
}

// Small options of about the same value, with awkward alignments.
fn crowded_request(edit rng: Rng, count: Size) -> Request {
  tcp_request(List.filled_by(count, _ => {
    multiple = 2 << rng.below(3)
    (1 + rng.below(5), multiple, rng.below(multiple), u32(90 + rng.below(11)))
  }))
}

test "the plan is the best for 14 crowded options" (seed: u64) {
  set_time_limit(120s)
  var rng = random.new(seed)
  request = crowded_request(edit rng, 14)
  expect_best(request, best_score_by_bytes(request))
}

test "10 required options fail only if no order fits" (seed: u64) {
  var rng = random.new(seed)
  var request = crowded_request(edit rng, 10)
  for edit option in request.options { option.is_required = true }
  expect_best(request, best_score_by_bytes(request))
}

// Cuts TCP's 40 bytes into required options, which are aligned as they were cut, and shuffles them.
// So some order fits them all with no filler, though few do.
fn jigsaw(edit rng: Rng, count: Size) -> Request {
  var sizes = List.filled(count, 1)
  for _ in count..tcp.room { sizes[rng.below(count)] += 1 }

  var options = List<Option>(), position: Int = tcp.start
  for id, size in sizes {
    multiple = 8 << rng.below(2)
    alignment = Alignment { multiple, remainder: position % multiple }
    options.push(Option { id, size, alignment, is_required: true })
    position += size
  }

  rng.shuffle(edit options)
  Request { format: tcp, options }
}

test "required options that only just fit are all sent" (seed: u64) {
  set_time_limit(120s)
  var rng = random.new(seed)
  for count in [10, 14, 18] {
    request = jigsaw(edit rng, count)
    expect legal_score(request, fit(request)) == (0, -40, 0)
  }
}
