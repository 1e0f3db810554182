test "the gap before an option at 4n+2" {
  rule = Alignment { multiple: 4, remainder: 2 }
  expect [0, 1, 2, 3, 4].map(position => rule.gap_from(position)) == [2, 1, 0, 3, 2]
}

test "a multiple needn't be a power of two" {
  rule = Alignment { multiple: 3, remainder: 1 }
  expect [0, 1, 2, 3].map(position => rule.gap_from(position)) == [1, 0, 2, 1]
}

test "padding counts the bytes that come before the options" {
  format = Format { room: 30, start: 2, word_size: 8 }
  expect [0, 6, 7].map(end => format.padded_size(end)) == [6, 6, 14]
}
