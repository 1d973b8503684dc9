import extra/tui { Color }
import ./cells { Cells, Found }
import ./world { World }

// The founders' marks in order, without the legend below them.
fn drawn(exhibit: App, columns: Int) -> List<Found> {
  var frame = Frame.new((columns, rows + 1))
  draw(edit frame, exhibit)
  Cells.of(frame).with_marks("•×♦☼").filter(found => found.row < rows)
}

// The mark and the color that the people alive call for.
fn look_for(world: World, founder: Founder) -> (Char, Color) {
  people = world.living.people
  if not people.any(someone => someone.ancestors[founder]) { return ('×', palette.gray) }
  if not people.all(someone => someone.ancestors[founder]) { return ('•', palette.white) }
  if people.any(someone => someone.carries(founder)) { return ('♦', palette.pink) }
  ('☼', palette.gold)
}

test "each founder has their own family's mark, under their own island" {
  columns = each(80, 103, 130, 255)
  var exhibit = App.new(1), marks = Set<Char>()
  for _ in 0..30 {
    found = drawn(exhibit, columns)
    expect found.size == 120
    for founder in 0..population {
      shown = found[founder]
      marks.add(shown.mark)
      expect (shown.mark, shown.style.color) == look_for(exhibit.world, founder)
      expect shown.column * 5 / columns == founder / 24
    }

    exhibit.next_generation()
  }

  expect marks.size == 4
}

fn highlighted(exhibit: App) -> List<Found> {
  drawn(exhibit, 80).filter(found => found.style.reverse)
}

test "only the chosen founder is highlighted" {
  var exhibit = App.new(1)
  exhibit.chosen = each(0..population)
  expect highlighted(exhibit) == [drawn(exhibit, 80)[exhibit.chosen]]
}

test "an arrow moves the highlight the way that it points" {
  (from, direction, move) = each(
    (60, Direction.left, (-1, 0)),
    (60, Direction.right, (1, 0)),
    (60, Direction.down, (0, 1)),
    (61, Direction.up, (0, -1)),
  )

  var exhibit = App.new(1)
  exhibit.chosen = from
  before = highlighted(exhibit)[0]
  exhibit.chosen = neighbor(exhibit.chosen, direction)
  after = highlighted(exhibit)[0]
  expect (after.column - before.column, after.row - before.row) == move
}

test "the legend says what each mark means, in that mark's color" {
  (columns, gap) = each((80, " "), (84, " "), (85, "  "))
  var frame = Frame.new((columns, rows + 1))
  draw(edit frame, App.new(1))
  meanings = ["• spreading", "× ended", "♦ everybody's ancestor", "☼ ancestor of all, no genes"]
  expect frame.text().lines()[rows].trim() == "Founders:{gap}{meanings.join(gap)}"
  legend = Cells.of(frame).with_marks("•×♦☼").filter(found => found.row == rows)
  expect legend.map(found => found.style.color)
    == [palette.white, palette.gray, palette.pink, palette.gold]
}
