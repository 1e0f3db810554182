test "links are grouped by the options placed, as in a Map" (rounds: List<List<(u8, Index)>>) {
  var links = Links.new()
  for round in rounds {
    var model = Map<u64, List<(Int, Int)>>()
    links.reset(round.size)
    for source, (bits, option) in round {
      links.add(source, option, OptionSet { bits }, OptionSet {})
      model.get_or_insert(bits, []).insert(0, (source, option))
    }

    expect links.targets.map(target => target.placed.bits) == model.keys()
    for target in links.targets {
      var found = List<(Int, Int)>()
      for link in links.to(target) { found.push((link.source, link.option)) }
      expect model.get(target.placed.bits) == found
    }
  }
}
