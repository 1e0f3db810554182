fn kept(edit frontier: Frontier, offers: [(u16, Score)]) -> List<(u16, Score)> {
  for (end, points) in offers { frontier.offer(Arrangement { end, score: points }) }

  var found = List<(u16, Score)>()
  while frontier.pop() is some(arrangement) { found.push((arrangement.end, arrangement.score)) }
  found
}

test "an arrangement is kept only if none is as short and as good" {
  var frontier = Frontier.new()
  expect kept(edit frontier, [(9, 5), (8, 5), (8, 4), (7, 1), (900, 6)])
    == [(7, 1), (8, 5), (900, 6)]
  expect kept(edit frontier, [(6, 1), (10, 2)]) == [(6, 1), (10, 2)]
  expect kept(edit frontier, []) == []
}

test "any more value outweighs the payload" {
  expect score(1, 0) > score(0, 65_535)

  largest = score(65_535 * 0xffff_ffff, 65_535)
  expect value_of(largest) == 65_535 * 0xffff_ffff and payload_of(largest) == 65_535
}
