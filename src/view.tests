import colors { ColorSupport }
import extra/tui { Frame }
import ./cells { Cells, is_legible }
import ./visits/parts { chart_column, panel_column }
import ./visits/steps { Step, take_step }
import ./visits/tour { take_tour }
import ./visits/visit { Visit, down, left, right, up }

test "the roll marks each founder's fate" {
  var visit = Visit.new(keys: "n".repeat(25))
  lines = visit.exhibit.world.lines
  text = visit.text()

  // Each mark is in the legend once too.
  expect text.count("•") - 1 == lines.count(family => family.fate == :undecided)
  expect text.count("×") - 1 == lines.count(family => family.fate == :ended)
  expect text.count("☼") - 1 == lines.count(family => family.is_ghost())
  expect text.count("☼") + text.count("♦") - 2 == lines.count(family => family.fate == :universal)
}

test "a window that's too small says what it needs" {
  var visit = Visit.new(size: each((79, 24), (80, 23)))
  expect visit.says("at least 80 by 24")
}

test "a screen of any size can be drawn" (columns: u8, rows: u8) {
  var visit = Visit.new(size: (Int(columns), Int(rows)))
  expect visit.frame().rows == rows
}

// Whether all that `draw` puts in a frame is on the screen, from `corner` up to `end`.
fn shows(screen: Cells, corner: (Int, Int), end: (Int, Int), draw: fn(edit Frame)) -> Bool {
  size = (end.0 - corner.0, end.1 - corner.1)
  var frame = Frame.new(size)
  draw(edit frame)
  part = Cells.of(frame)
  for row in 0..size.1 {
    for column in 0..size.0 {
      (wanted, seen) = (part.at(column, row), screen.at(corner.0 + column, corner.1 + row))
      if seen.mark != wanted.mark or (wanted.mark != ' ' and seen != wanted) { return false }
    }
  }

  true
}

// Each part's own tests say what it draws. This one checks what the screen gives it to draw.
test "every part of the screen is about the chosen founder and the living generation" {
  (columns, height) = each((80, 24), (150, 44))
  var tourist = Visit.new(size: (columns, height))
  take_tour(edit tourist, (edit visit, generation) => {
    (exhibit, screen, rows) = (copy visit.exhibit, visit.cells(), visit.rows())
    (world, founder) = (exhibit.world, exhibit.chosen)
    year = (25 * generation).with_commas()
    expect visit.row(rows.title).ends_with("Generation {generation} · year {year}")
    expect shows(screen, (0, rows.map), (columns, rows.labels), (edit part) => {
      sea_map.draw(edit part, exhibit)
    })

    expect shows(screen, (0, rows.roll), (columns, rows.headline), (edit part) => {
      roll.draw(edit part, exhibit)
    })

    expect shows(screen, (panel_column, rows.panel), (chart_column, rows.news), (edit part) => {
      panel.draw(edit part, world, founder)
    })

    expect shows(screen, (chart_column, rows.panel), (columns - 1, rows.news), (edit part) => {
      chart.draw(edit part, world.lines[founder].history, generation)
    })

    expect visit.row(rows.news) == news.bulletin(world)

    told = news.banner(world, founder, exhibit.is_running)
    expect visit.headline() == told.headline and visit.detail() == told.detail
    expect screen.at(columns / 2, rows.headline).style.background == match told.kind {
      :just_founded | :spreading => palette.night
      :ended => palette.maroon
      :universal | :ghost => palette.gold
    }
  })
}

test "in a window that's too small, time goes on and q quits, even if a page was asked for" {
  (key, is_asked_first) = (each("?", "t"), each(true, false))
  var visit = Visit.new(keys: if is_asked_first { " {key}" } else { " " })
  visit.resize((60, 20))
  for number in 1..=2 {
    if number > 1 or not is_asked_first { visit.press(key) }
    visit.wait(3s)
    expect visit.exhibit.world.number == number and visit.says("press q")
  }

  visit.press("q")
  expect visit.session.has_quit()
}

test "whatever colors the terminal has, nothing is drawn in the color of its background" {
  support = each(ColorSupport.ansi16, ColorSupport.ansi256)
  var tourist = Visit.new(keys: " "), marks = Set<Char>()
  take_tour(edit tourist, (edit visit, _) => {
    visit.wait(500ms)  // The boats put to sea.
    for frame in [visit.frame(), visit.after("?").frame()] {
      expect is_legible(frame, support)
      marks.extend(frame.text().char_list())
    }
  })

  // The tour has to pass each kind of mark, and the corner of the explanation.
  expect "○●◆«»╳•×♦☼■█╭".char_list().all(mark => marks.has(mark))
}

test "in a window that's too small, q quits straight after ? or t" {
  var visit = Visit.new(size: (60, 20), keys: each("?q", "tq"))
  expect visit.session.has_quit()
}

test "q quits in a window of no size, as a serial line may report" {
  var visit = Visit.new(size: (each(0, 1, 80), each(0, 1, 24)), keys: "q")
  expect visit.session.has_quit()
}

// The eighths of a row that are pink, and those that are gold, in the chart's newest column.
fn Visit.newest_column(edit self) -> (Int, Int) {
  (screen, rows) = (@cells(), @rows())
  axis_row = rows.news - 1
  for column in reverse chart_column..@frame().columns - 1 {
    pink = screen.eighths_of(palette.pink, column, rows.panel, axis_row)
    gold = screen.eighths_of(palette.gold, column, rows.panel, axis_row)
    if pink + gold > 0 { return (pink, gold) }
  }

  panic("the chart is empty")
}

test "the chart doesn't lose the genes of a small family, and find them again" {
  var visit = Visit.new(seed: 5, keys: "nnnn")
  expect visit.has_bars(16, 9) and visit.newest_column().0 == 3
  visit.press("n")
  expect visit.has_bars(24, 8) and visit.newest_column().0 == 3
  visit.press("n")
  expect visit.newest_column().0 == 2
}

test "the chart doesn't double the carriers of a small family" {
  var visit = Visit.new(seed: 9, keys: "nnnn")
  expect visit.has_bars(21, 8) and visit.newest_column().0 == 3
}

test "a small family with no carriers is all gold on the chart" {
  var visit = Visit.new(seed: 5, keys: "1234" + "n".repeat(60))
  expect visit.has_bars(24, 0) and visit.newest_column() == (0, 7)
}

test "in a gallery, the line of keys has no q" {
  var visit = Visit.new(can_quit: false)
  expect visit.key_line()
    == "←↑↓→ founder  1-4 seas  Space play   n next  r restart  t trace  ? about"
}

test "in a gallery, q, Ctrl-C and Ctrl-Z close a page, and show that a visitor is there" {
  key = each("q", "Q", "\x03", "\x1a")
  var visit = Visit.new(can_quit: false, keys: each("n?", "nt") + key)
  expect not visit.says("What am I looking at?") and visit.says("Space play")
  visit.wait(1s)
  visit.press(key)
  visit.wait(1m - app.tick)
  expect not visit.exhibit.is_running
  visit.wait(app.tick)
  expect visit.exhibit.is_running and not visit.session.has_quit()
}

test "whatever came before, a gallery offers no q, and has the same history" (steps: [Step; 10]) {
  set_time_limit(120s)
  var gallery = Visit.new(can_quit: false), home = Visit.new()
  for step in steps {
    take_step(edit gallery, step)
    take_step(edit home, step)
    text = gallery.text()
    expect not text.contains("quit") and not text.words().has("q")
    expect not gallery.after("qQ").session.has_quit()
    if gallery.frame().columns == 80 {
      key_row = gallery.rows().keys
      expect text.lines()[..key_row] == home.text().lines()[..key_row]
    }
  }
}

test "a trace can be drawn in a window of any size, or else it closes" (columns: u8, rows: u8) {
  var visit = Visit.new(seed: 5, keys: "n".repeat(8) + "t")
  visit.resize((Int(columns), Int(rows)))
  visit.wait(app.tick)
  expect (visit.exhibit.page is not none) == (columns >= 80 and rows >= 24)
  expect visit.says("Boat: Dunu to Kesi in generation 7.") == (visit.exhibit.page is not none)
}

// Chromosomes and their pieces are counted from 1.
data Light { chromosome: Int, piece: Int }

// The lights in the upper halves of a row of chromosomes, and those in the lower.
fn Visit.lights(edit self, title: Str) -> (List<Light>, List<Light>) {
  row = @text().lines().find_where(line => line.contains(title)) else panic("there's no {title}")
  screen = @cells()
  var upper = List<Light>(), lower = List<Light>()
  for nth, (start, size) in parts.chromosomes {
    for at in 0..size {
      light = Light { chromosome: nth + 1, piece: at + 1 }
      mark = screen.at(panel_column + start + at, row).mark
      if mark is '▀' | '█' { upper.push(light) }
      if mark is '▄' | '█' { lower.push(light) }
    }
  }

  (upper, lower)
}

fn pieces(chromosome: Int, from: Int, to: Int) -> List<Light> {
  List.filled_by(to - from + 1, nth => Light { chromosome, piece: from + nth })
}

test "the top carrier has none of the pieces that everybody has lost" {
  var visit = Visit.new(seed: 5, keys: "n".repeat(9))
  expect visit.lights("Genes left") == ([], pieces(1, from: 5, to: 21) + pieces(2, from: 1, to: 3))
  (upper, lower) = visit.lights("Top carrier")
  expect upper.is_empty()
    and (lower == pieces(1, from: 5, to: 18) or lower == pieces(1, from: 8, to: 21))
}

test "the top carrier's lights are in the halves that the founder had them in" {
  var visit = Visit.new(seed: 38, keys: "nnn")
  expect visit.lights("Top carrier")
    == (pieces(1, from: 1, to: 2) + pieces(2, from: 10, to: 15), pieces(1, from: 3, to: 19))
}

test "somebody with 7 of the founder's pieces beats somebody with 11 copies of 6" {
  var visit = Visit.new(seed: 38, keys: "nnn12" + "n".repeat(12))
  title = each("Genes left", "Top carrier")
  expect visit.has_bars(96, 20)
    and visit.lights(title) == (pieces(2, from: 1, to: 6) + pieces(2, from: 15, to: 15), [])
}
