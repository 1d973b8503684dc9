import ./cells { Cells, Found }
import ./genome { Founder }
import ./person { Person }

// The smallest map, one whose width doesn't divide evenly, and one with people spaced apart.
const sizes = [(80, 9), (103, 14), (150, 24)]

fn boats(exhibit: App) -> Int { Cells.of_map(exhibit).with_marks("«»").size }

// Follows a founder who has the most descendants, so that the map has all kinds of people.
fn App.choose_largest_family(edit self) {
  @chosen =
    @world.families.find_max_by(family => family.tally.descendants) else panic("no founders")
}

test "every place is on dry land, in a cell of its own" (extra_columns: u8, extra_rows: u8) {
  layout = Layout.of(Frame.new((80 + Int(extra_columns), 9 + Int(extra_rows))))
  var cells = Set<(Int, Int)>()
  for place in 0..islands.population {
    (column, row) = layout.cell_of(place)
    cells.add((column, row))
    expect 0 <= column < layout.columns and 0 <= row < layout.rows
    expect layout.terrain(column, 2 * row) == palette.grass
    expect layout.terrain(column, 2 * row + 1) == palette.grass
  }

  expect cells.size == islands.population
}

test "the marks on land and at sea add up to the founder's tally" {
  var exhibit = App.new(u64(each(1..4)))
  exhibit.toggle_running()
  for _ in 0..30 * app.ticks_per_generation {
    tally = exhibit.world.families[exhibit.chosen].tally
    map = Cells.of_map(exhibit)
    expect map.with_marks("◆").size == tally.carriers
    expect map.with_marks("●").size == tally.descendants - tally.carriers
    expect map.with_marks("○").size == islands.population - tally.descendants
    exhibit.on_tick()
  }
}

test "the boats that are seen are the travelers who arrive" (seed: u64, closed: Crossing) {
  var exhibit = App.new(seed)
  exhibit.toggle_running()
  exhibit.toggle_crossing(closed)
  for _ in 1..app.ticks_per_generation { exhibit.on_tick() }
  seen = boats(exhibit)
  exhibit.on_tick()
  expect exhibit.world.travelers == seen
}

test "a sent boat is seen at once, and hides nobody, nor puts anybody else to sea early" {
  size = each(sizes)
  var exhibit = App.new(u64(each(1..4))), sent = 0
  exhibit.toggle_running()
  for _ in 0..8 {
    exhibit.choose_largest_family()
    exhibit.send_boat()
    voyages = copy exhibit.world.living.voyages
    early = if exhibit.world.living.sent is none { 0 } else { 1 }
    sent += early
    for age in 0..app.ticks_per_generation {
      people = Cells.of_map(exhibit, size).with_marks("○●◆")
      afloat = people.count(one => one.style.background == palette.deep_water)
      expect people.size == 120 and afloat == if age < 5 { early } else { voyages.size }
      exhibit.on_tick()
    }
  }

  expect sent > 0
}

test "closing the seas turns back the boats that are under way" {
  var exhibit = App.new(1)
  exhibit.toggle_running()
  for _ in 0..15 { exhibit.on_tick() }
  expect boats(exhibit) > 0
  for crossing in 0..crossing_count { exhibit.toggle_crossing(crossing) }
  expect boats(exhibit) == 0 and Cells.of_map(exhibit).with_marks("╳").size == 9 * crossing_count
  exhibit.next_generation()
  expect exhibit.world.travelers == 0
}

// Each island has a fifth of the map's width.
fn island_at(column: Int, size: (Int, Int)) -> Int { column * 5 / size.0 }

// The mark that README.md gives a person, worked out from their chromosomes and their ancestors.
fn mark_for(someone: Person, founder: Founder) -> Char {
  pieces = [someone.genome.first, someone.genome.second].flat_map(strand => copy strand[..])
  if pieces.any(piece => piece.founder == founder) { return '◆' }
  if someone.ancestors[founder] { '●' } else { '○' }
}

// Gold, pink and light gray are written as numbers, so that a slip in the palette shows too.
table color_for(mark: Char) -> Color {
  '●'  => :numbered(220)
  '◆'  => :numbered(205)
  else => :numbered(145)
}

test "each person is drawn in their place on their own island, with their mark and its color" {
  size = each(sizes)
  var exhibit = App.new(1), marks = Set<Char>()
  for _ in 0..16 {
    exhibit.choose_largest_family()
    found = Cells.of_map(exhibit, size).with_marks("○●◆")
    expect found.size == 120
    for place, someone in exhibit.world.living.people {
      shown = found[place]
      marks.add(shown.mark)
      expect island_at(shown.column, size) == place / 24
      expect shown.mark == mark_for(someone, exhibit.chosen)
      expect shown.style == ink(color_for(shown.mark), palette.grass)
    }

    exhibit.next_generation()
  }

  expect marks.size == 3
}

test "a family is never seen beyond a closed sea" {
  (size, closed) = (each(sizes), each(0..crossing_count))
  var exhibit = App.new(1)
  exhibit.toggle_crossing(closed)
  for _ in 0..12 { exhibit.next_generation() }

  wall = Cells.of_map(exhibit, size).with_marks("╳")
  expect wall.size == size.1 and wall.all(part => part.column == wall[0].column)
  for founder in 0..islands.population by 7 {
    exhibit.chosen = founder
    for relative in Cells.of_map(exhibit, size).with_marks("●◆") {
      expect (relative.column < wall[0].column) == (founder / 24 <= closed)
    }
  }
}

// A boat as a visitor sees it: which sea it's on, which way it points, and who's aboard.
data Boat { sea: Int, is_eastward: Bool, mark: Char, color: Color }

fn boat_at(cells: Cells, bow: Found, size: (Int, Int)) -> Boat {
  is_eastward = bow.mark == '»'
  aboard = cells.at(if is_eastward { bow.column - 1 } else { bow.column + 1 }, bow.row)
  sea = island_at(bow.column - size.0 / 10, size)
  Boat { sea, is_eastward, mark: aboard.mark, color: aboard.style.color }
}

test "a boat takes its own traveler over their own sea, and everyone else stays in place" {
  size = each(sizes)
  var exhibit = App.new(1), marks = Set<Char>()
  exhibit.toggle_running()
  exhibit.toggle_crossing(3)
  for _ in 0..16 {
    exhibit.choose_largest_family()
    var at_home = Cells.of_map(exhibit, size).with_marks("○●◆"), expected = List<Boat>()
    for voyage in exhibit.world.living.voyages.sorted_by(planned => -planned.traveler) {
      from = voyage.traveler / 24
      sea = min(from, voyage.to)
      if sea == 3 { continue }
      mark = at_home.remove(voyage.traveler).mark
      marks.add(mark)
      color = if mark == '○' { palette.white } else { color_for(mark) }
      expected.push(Boat { sea, is_eastward: voyage.to > from, mark, color })
    }

    // Boats are looked at as they leave, halfway and as they land.
    for ticks in [5, 10, 9] {
      for _ in 0..ticks { exhibit.on_tick() }
      cells = Cells.of_map(exhibit, size)
      seen = cells.with_marks("«»").map(bow => boat_at(cells, bow, size))
      expect seen.size == expected.size and expected.all(boat => seen.has(boat))
      expect cells.with_marks("○●◆").filter(one => one.style.background == palette.grass) == at_home
    }

    exhibit.on_tick()
  }

  expect marks.size == 3
}

test "a boat moves the way that it points" {
  size = each(sizes)
  (bow, heading) = each(("»", 1), ("«", -1))
  var exhibit = App.new(1)
  exhibit.toggle_running()
  for _ in 0..5 { exhibit.on_tick() }
  leaving = Cells.of_map(exhibit, size).with_marks(bow)
  for _ in 0..19 { exhibit.on_tick() }
  landing = Cells.of_map(exhibit, size).with_marks(bow)
  expect not leaving.is_empty()
  for nth, start in leaving {
    expect (landing[nth].column - start.column).sign() == heading
  }
}

test "the labels name the islands in order, with each sea's key and state between them" {
  var frame = Frame.new((80, 1))
  draw_labels(edit frame, [true, false, true, true])
  expect frame.text().trim_end()
    == "       Aru   1 open   Bolo  2 closed  Kesi   3 open   Dunu   4 open   Eleth"
  keys = Cells.of(frame).with_marks("1234")
  expect keys.map(key => key.style.color) == [palette.sky, palette.red, palette.sky, palette.sky]
}

test "travelers stay at home for the first half second of a generation" {
  var exhibit = App.new(1)
  exhibit.toggle_running()
  for _ in 0..5 {
    expect boats(exhibit) == 0
    exhibit.on_tick()
  }

  expect boats(exhibit) > 0
}
