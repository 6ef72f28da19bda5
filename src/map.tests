fn drawn(columns: Int, rows: Int, full_rows: Int, player: Town) -> Text {
  var frame = Frame.new((columns, rows))
  draw(edit frame, Scene { player: player.point() }, full_rows)
  frame.text()
}

test "every town's name and mark can be read, at any size" {
  rows = each(17, 18, 19, 24, 35, 60)
  text = drawn(each(80, 81, 100, 132, 240), rows, rows, :taoudenni)
  for town in Town.all { expect text.contains(town.title) }
  expect text.count("●") == Town.all.size - 1 and text.count("@") == 1
}

test "a map that's partly covered scrolls to the player" {
  town = each(Town.all)
  text = drawn(80, 6, 18, town)
  expect text.contains("@") and text.contains(town.title)
}

test "all the caravans that could be in a town can be seen there, and hide nothing" {
  town = each(Town.all)
  caravans = List.filled(town.roads().size + 1, town.point())
  var frame = Frame.new((80, 17))
  draw(edit frame, Scene { player: Town.taoudenni.point(), caravans }, 17)
  text = frame.text()
  expect text.count("&") == caravans.size and Town.all.all(each => text.contains(each.title))
  expect text.count("●") == Town.all.size - 1 and text.count("@") == 1
}
