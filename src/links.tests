test "links are grouped by their open options, as in a Map" (rounds: List<List<(u8, Index)>>) {
  var links = Links.new()
  for round in rounds {
    var model = Map<u64, List<(Int, Int)>>()
    links.reset(round.size)
    for source, (bits, option) in round {
      links.add(source, option, OptionSet { bits })
      model.get_or_insert(bits, []).insert(0, (source, option))
    }

    expect links.targets.map(target => target.open.bits) == model.keys()
    for target in links.targets {
      var found = List<(Int, Int)>()
      links.each_to(target, (source, option) => found.push((source, option)))
      expect model.get(target.open.bits) == found
    }
  }
}
