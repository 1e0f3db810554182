import ./request { Alignment, Format }

const tcp = Request {
  format: Format { room: 40, start: 20, word_size: 4 },
  options: [
    Option { id: 3, size: 3, value: 1 },
    Option { id: 8, size: 10, value: 2, alignment: Alignment { multiple: 4, remainder: 2 } },
    Option { id: 4, size: 2, value: 4 },
  ],
}

test "each option starts as early as it may, and the end is padded" {
  plan = lay_out(tcp, [Choice { index: 1 }, Choice { index: 0 }])
  expect plan.fields == [Field { id: 8, offset: 2, size: 10 }, Field { id: 3, offset: 12, size: 3 }]
  expect plan.size == 16 and plan.total_value == 3
  expect plan.waiting == [Waiting { id: 4 }]
}

test "with nothing chosen, everything waits in the order it was offered" {
  plan = lay_out(tcp, [])
  expect plan.size == 0 and plan.waiting.map(waiting => waiting.id) == [3, 8, 4]
}
