fn drawn(exhibit: App, size: (Int, Int)) -> Text {
  var frame = Frame.new(size)
  draw(edit frame, exhibit)
  frame.text()
}

test "every place is on dry land, in a cell of its own" (extra_columns: u8, extra_rows: u8) {
  layout = Layout.of(Frame.new((80 + Int(extra_columns), 9 + Int(extra_rows))))
  var cells = Set<(Int, Int)>()
  for place in 0..islands.population {
    (column, row) = layout.cell_of(place)
    cells.add((column, row))
    expect 0 <= column < layout.columns and 0 <= row < layout.rows
    expect layout.terrain(column, 2 * row) == palette.grass
    expect layout.terrain(column, 2 * row + 1) == palette.grass
  }

  expect cells.size == islands.population
}

test "the marks on land and at sea add up to the founder's tally" {
  var exhibit = App.new(u64(each(1..4)))
  exhibit.toggle_running()
  for _ in 0..30 * app.ticks_per_generation {
    tally = exhibit.world.lines[exhibit.chosen].tally
    text = drawn(exhibit, (80, 9))
    expect text.count("◆") == tally.carriers
    expect text.count("●") == tally.descendants - tally.carriers
    expect text.count("○") == islands.population - tally.descendants
    exhibit.on_tick()
  }
}

fn boats(exhibit: App) -> Int {
  text = drawn(exhibit, (80, 9))
  text.count("»") + text.count("«")
}

test "the boats that are seen are the travelers who arrive" (seed: u64, closed: Crossing) {
  var exhibit = App.new(seed)
  exhibit.toggle_running()
  exhibit.toggle_crossing(closed)
  for _ in 1..app.ticks_per_generation { exhibit.on_tick() }
  seen = boats(exhibit)
  exhibit.on_tick()
  expect exhibit.world.travelers == seen
}

test "closing the seas turns back the boats that are under way" {
  var exhibit = App.new(1)
  exhibit.toggle_running()
  for _ in 0..15 { exhibit.on_tick() }
  expect boats(exhibit) > 0
  for crossing in 0..crossing_count { exhibit.toggle_crossing(crossing) }
  expect boats(exhibit) == 0 and drawn(exhibit, (80, 9)).count("╳") == 9 * crossing_count
  exhibit.next_generation()
  expect exhibit.world.travelers == 0
}
