// How the parts of the screen are put together, and their colors.
import colors { ColorSupport }
import extra/tui { Frame }
import ../banner { Banner }
import ../cells { Cells, is_legible }
import ../chart
import ../news
import ../palette
import ../panel
import ../roll
import ../sea_map
import ./parts { chart_column, panel_column }
import ./tour { take_tour }
import ./visit { Visit }

// Whether all that `draw` puts in a frame is on the screen, from `corner` up to `end`.
fn shows(screen: Cells, corner: (Int, Int), end: (Int, Int), draw: fn(edit Frame)) -> Bool {
  size = (end.0 - corner.0, end.1 - corner.1)
  var frame = Frame.new(size)
  draw(edit frame)
  part = Cells.of(frame)
  for row in 0..size.1 {
    for column in 0..size.0 {
      (wanted, seen) = (part.at(column, row), screen.at(corner.0 + column, corner.1 + row))
      if seen.mark != wanted.mark or (wanted.mark != ' ' and seen != wanted) { return false }
    }
  }

  true
}

// Each part's own tests say what it draws. This one checks what the screen gives it to draw.
test "every part of the screen is about the chosen founder and the living generation" {
  (columns, height) = each((80, 24), (150, 44))
  var tourist = Visit.new(size: (columns, height))
  take_tour(edit tourist, (edit visit, generation) => {
    (exhibit, screen, rows) = (copy visit.exhibit, visit.cells(), visit.rows())
    (world, founder) = (exhibit.world, exhibit.chosen)
    year = (25 * generation).with_commas()
    expect visit.row(rows.title).ends_with("Generation {generation} · year {year}")
    expect shows(screen, (0, rows.map), (columns, rows.labels), (edit part) => {
      sea_map.draw(edit part, exhibit)
    })

    expect shows(screen, (0, rows.roll), (columns, rows.headline), (edit part) => {
      roll.draw(edit part, exhibit)
    })

    expect shows(screen, (panel_column, rows.panel), (chart_column, rows.news), (edit part) => {
      panel.draw(edit part, world, founder)
    })

    expect shows(screen, (chart_column, rows.panel), (columns - 1, rows.news), (edit part) => {
      chart.draw(edit part, world.families[founder].history, generation)
    })

    expect visit.row(rows.news) == news.bulletin(world)

    told = Banner.of(world, founder, exhibit.is_running, has_page: false)
    expect visit.headline() == told.headline and visit.detail() == told.detail
    expect screen.at(columns / 2, rows.headline).style.background == match told.standing {
      :spreading => palette.night
      :ended => palette.maroon
      :universal | :ghost => palette.gold
    }
  })
}

test "the roll marks each founder's fate" {
  var visit = Visit.new(keys: "n".repeat(25))
  families = visit.exhibit.world.families
  text = visit.text()

  // Each mark is in the legend once too.
  expect text.count("•") - 1 == families.count(family => family.fate == :spreading)
  expect text.count("×") - 1 == families.count(family => family.fate == :ended)
  expect text.count("☼") - 1 == families.count(family => family.is_ghost())
  expect text.count("☼") + text.count("♦") - 2
    == families.count(family => family.fate == :universal)
}

test "whatever colors the terminal has, nothing is drawn in the color of its background" {
  support = each(ColorSupport.ansi16, ColorSupport.ansi256)
  var tourist = Visit.new(keys: " "), marks = Set<Char>()
  take_tour(edit tourist, (edit visit, _) => {
    visit.wait(500ms)  // The boats put to sea.
    for frame in [visit.frame(), visit.after("?").frame()] {
      expect is_legible(frame, support)
      marks.extend(frame.text().char_list())
    }
  })

  // The tour has to pass each kind of mark, and the corner of the explanation.
  expect "○●◆«»╳•×♦☼■█╭".char_list().all(mark => marks.has(mark))
}
