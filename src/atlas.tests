test "every road out of a town has a road back" {
  town = each(Town.all)
  expect town.roads().size >= 2
  for road in town.roads() {
    expect road.from == town and road.to != town
    expect road.to.roads().count(back => back.to == town) == 1
    expect road.to.roads().has(road.reversed())
  }
}

test "every town can be reached from Taoudenni" {
  var reached: List<Town> = [:taoudenni]
  for _ in Town.all {
    for town in copy reached {
      for road in town.roads() { reached.push_unique(road.to) }
    }
  }

  expect reached.size == Town.all.size
}
