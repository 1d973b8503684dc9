fn drawn(exhibit: App, size: (Int, Int)) -> Text {
  var frame = Frame.new(size)
  draw(edit frame, exhibit)
  frame.text()
}

test "every place is on dry land, in a cell of its own" (extra_columns: u8, extra_rows: u8) {
  layout = Layout.of(Frame.new((80 + Int(extra_columns), 9 + Int(extra_rows))))
  var cells = Set<(Int, Int)>()
  for place in 0..islands.population {
    (column, row) = layout.cell_of(place)
    cells.add((column, row))
    expect 0 <= column < layout.columns and 0 <= row < layout.rows
    expect layout.terrain(column, 2 * row) == palette.grass
    expect layout.terrain(column, 2 * row + 1) == palette.grass
  }

  expect cells.size == islands.population
}

test "the marks on the map add up to the founder's tally" {
  var exhibit = App.new(u64(each(1..4)))
  for _ in 0..30 {
    tally = exhibit.world.lines[exhibit.chosen].tally
    text = drawn(exhibit, (80, 9))
    expect text.count("◆") == tally.carriers
    expect text.count("●") == tally.descendants - tally.carriers
    expect text.count("○") == islands.population - tally.descendants
    exhibit.next_generation()
  }
}
