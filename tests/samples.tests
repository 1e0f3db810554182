// Random requests. Their numbers are small, so that ties, gaps and full headers are common.

import random { Rng }
import ../headerfit { Alignment, Format, Option, Request }

fn pick(edit rng: Rng, choices: [Int]) -> Int { choices[rng.below(choices.size)] }

pub fn random_request(edit rng: Rng, count: Size, most_room: Size) -> Request {
  format = Format {
    room: rng.below(most_room + 1),
    start: pick(edit rng, [0, 0, 1, 2, 20]),
    word_size: pick(edit rng, [1, 3, 4, 4, 8]),
  }

  value_range = pick(edit rng, [2, 4, 30, 1 << 32])
  size_range = pick(edit rng, [2, 5, 10])
  var options = List<Option>()
  for id in 0..count {
    multiple = pick(edit rng, [1, 1, 2, 3, 4, 4, 8])
    options.push(Option {
      id,
      size: 1 + rng.below(size_range),
      value: u32(rng.below(value_range)),
      alignment: Alignment { multiple, remainder: rng.below(multiple) },
      is_required: rng.chance(0.12),
    })
  }

  rng.shuffle(edit options)
  Request { format, options }
}
