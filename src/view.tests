import colors { ColorSupport }
import extra/tui { Frame }
import ./cells { Cells, is_legible }
import ./visits/parts { chart_column, panel_column }
import ./visits/steps { Step, take_step }
import ./visits/tour { take_tour }
import ./visits/visit { Visit, down, left, right, up }

test "the roll marks each founder's fate" {
  var visit = Visit.new(keys: "n".repeat(25))
  lines = visit.exhibit.world.lines
  text = visit.text()

  // Each mark is in the legend once too.
  expect text.count("•") - 1 == lines.count(family => family.fate == :undecided)
  expect text.count("×") - 1 == lines.count(family => family.fate == :ended)
  expect text.count("☼") - 1 == lines.count(family => family.is_ghost())
  expect text.count("☼") + text.count("♦") - 2 == lines.count(family => family.fate == :universal)
}

test "a window that's too small says what it needs" {
  var visit = Visit.new(size: each((79, 24), (80, 23)))
  expect visit.says("at least 80 by 24")
}

test "a screen of any size can be drawn" (columns: u8, rows: u8) {
  var visit = Visit.new(size: (Int(columns), Int(rows)))
  expect visit.frame().rows == rows
}

// Whether all that `draw` puts in a frame is on the screen, from `corner` up to `end`.
fn shows(screen: Cells, corner: (Int, Int), end: (Int, Int), draw: fn(edit Frame)) -> Bool {
  size = (end.0 - corner.0, end.1 - corner.1)
  var frame = Frame.new(size)
  draw(edit frame)
  part = Cells.of(frame)
  for row in 0..size.1 {
    for column in 0..size.0 {
      (wanted, seen) = (part.at(column, row), screen.at(corner.0 + column, corner.1 + row))
      if seen.mark != wanted.mark or (wanted.mark != ' ' and seen != wanted) { return false }
    }
  }

  true
}

// Each part's own tests say what it draws. This one checks what the screen gives it to draw.
test "every part of the screen is about the chosen founder and the living generation" {
  (columns, height) = each((80, 24), (150, 44))
  var tourist = Visit.new(size: (columns, height))
  take_tour(edit tourist, (edit visit, generation) => {
    (exhibit, screen, rows) = (copy visit.exhibit, visit.cells(), visit.rows())
    (world, founder) = (exhibit.world, exhibit.chosen)
    year = (25 * generation).with_commas()
    expect visit.row(rows.title).ends_with("Generation {generation} · year {year}")
    expect shows(screen, (0, rows.map), (columns, rows.labels), (edit part) => {
      sea_map.draw(edit part, exhibit)
    })

    expect shows(screen, (0, rows.roll), (columns, rows.headline), (edit part) => {
      roll.draw(edit part, exhibit)
    })

    expect shows(screen, (panel_column, rows.panel), (chart_column, rows.news), (edit part) => {
      panel.draw(edit part, world, founder)
    })

    expect shows(screen, (chart_column, rows.panel), (columns - 1, rows.news), (edit part) => {
      chart.draw(edit part, world.lines[founder].history, generation)
    })

    expect visit.row(rows.news) == news.bulletin(world)

    told = news.banner(world, founder, exhibit.is_running)
    expect visit.headline() == told.headline and visit.detail() == told.detail
    expect screen.at(columns / 2, rows.headline).style.background == match told.kind {
      :just_founded | :spreading => palette.night
      :ended => palette.maroon
      :universal | :ghost => palette.gold
    }
  })
}

test "in a window that's too small, time goes on and q quits, even if a page was asked for" {
  (key, is_asked_first) = (each("?", "t"), each(true, false))
  var visit = Visit.new(keys: if is_asked_first { " {key}" } else { " " })
  visit.resize((60, 20))
  for number in 1..=2 {
    if number > 1 or not is_asked_first { visit.press(key) }
    visit.wait(3s)
    expect visit.exhibit.world.number == number and visit.says("press q")
  }

  visit.press("q")
  expect visit.session.has_quit()
}

test "whatever colors the terminal has, nothing is drawn in the color of its background" {
  support = each(ColorSupport.ansi16, ColorSupport.ansi256)
  var tourist = Visit.new(keys: " "), marks = Set<Char>()
  take_tour(edit tourist, (edit visit, _) => {
    visit.wait(500ms)  // The boats put to sea.
    for frame in [visit.frame(), visit.after("?").frame()] {
      expect is_legible(frame, support)
      marks.extend(frame.text().char_list())
    }
  })

  // The tour has to pass each kind of mark, and the corner of the explanation.
  expect "○●◆«»╳•×♦☼■█╭".char_list().all(mark => marks.has(mark))
}

test "in a window that's too small, q quits straight after ? or t" {
  var visit = Visit.new(size: (60, 20), keys: each("?q", "tq"))
  expect visit.session.has_quit()
}

test "q quits in a window of no size, as a serial line may report" {
  var visit = Visit.new(size: (each(0, 1, 80), each(0, 1, 24)), keys: "q")
  expect visit.session.has_quit()
}

// The eighths of a row that are pink, and those that are gold, in the chart's newest column.
fn Visit.newest_column(edit self) -> (Int, Int) {
  (screen, rows) = (@cells(), @rows())
  axis_row = rows.news - 1
  for column in reverse chart_column..@frame().columns - 1 {
    pink = screen.eighths_of(palette.pink, column, rows.panel, axis_row)
    gold = screen.eighths_of(palette.gold, column, rows.panel, axis_row)
    if pink + gold > 0 { return (pink, gold) }
  }

  panic("the chart is empty")
}

test "the chart doesn't lose the genes of a small family, and find them again" {
  var visit = Visit.new(seed: 5, keys: "nnnn")
  expect visit.has_bars(16, 9) and visit.newest_column().0 == 3
  visit.press("n")
  expect visit.has_bars(24, 8) and visit.newest_column().0 == 3
  visit.press("n")
  expect visit.newest_column().0 == 2
}

test "the chart doesn't double the carriers of a small family" {
  var visit = Visit.new(seed: 9, keys: "nnnn")
  expect visit.has_bars(21, 8) and visit.newest_column().0 == 3
}

test "a small family with no carriers is all gold on the chart" {
  var visit = Visit.new(seed: 5, keys: "1234" + "n".repeat(60))
  expect visit.has_bars(24, 0) and visit.newest_column() == (0, 7)
}

test "in a gallery, the line of keys has no q" {
  var visit = Visit.new(can_quit: false)
  expect visit.key_line()
    == "←↑↓→ founder  1-4 seas  Space play   n next  r restart  t trace  ? about"
}

test "in a gallery, q, Ctrl-C and Ctrl-Z close a page, and show that a visitor is there" {
  key = each("q", "Q", "\x03", "\x1a")
  var visit = Visit.new(can_quit: false, keys: each("n?", "nt") + key)
  expect not visit.says("What am I looking at?") and visit.says("Space play")
  visit.wait(1s)
  visit.press(key)
  visit.wait(1m - app.tick)
  expect not visit.exhibit.is_running
  visit.wait(app.tick)
  expect visit.exhibit.is_running and not visit.session.has_quit()
}

test "whatever came before, a gallery offers no q, and has the same history" (steps: [Step; 10]) {
  set_time_limit(120s)
  var gallery = Visit.new(can_quit: false), home = Visit.new()
  for step in steps {
    take_step(edit gallery, step)
    take_step(edit home, step)
    text = gallery.text()
    expect not text.contains("quit") and not text.words().has("q")
    expect not gallery.after("qQ").session.has_quit()
    if gallery.frame().columns == 80 {
      key_row = gallery.rows().keys
      expect text.lines()[..key_row] == home.text().lines()[..key_row]
    }
  }
}

// The left of each island's top row.
const aru = (6, 2)
const bolo = (22, 3)
const dunu = (54, 3)
const eleth = (70, 2)

// The people on the traced line, with the name of each island that it comes to.
fn Visit.traced_line(edit self) -> Text {
  top = @rows().lanes
  var line = "", lane = 0
  for one in @cells().with_marks("◆●").filter(found => top <= found.row < top + 5) {
    if one.row != lane { line.add(" {@row(one.row).words().first() else ""} ") }
    line.push_char(one.mark)
    lane = one.row
  }

  line.trim()
}

test "a trace of the founder themselves, which Space closes without beginning the history" {
  var visit = Visit.new(seed: 5, keys: each("t", "T"))
  expect visit.exhibit.highlighted() == visit.exhibit.chosen and visit.highlight() == (52, 5)
  expect visit.says("They descend from 1 founder, and carry genes of 1.")
  expect visit.traced_line() == "Dunu ◆" and visit.says("Adun of Dunu: 0 generations and no boats.")
  expect visit.key_line() == "←↑↓→ choose a person  Any other key closes the trace"
  visit.press(" ")
  expect visit.says("press Space to find out") and not visit.exhibit.is_running
}

test "a trace of somebody on the next island, and of their neighbor who isn't a descendant" {
  var visit = Visit.new(seed: 5, keys: "n".repeat(4) + "t")
  expect visit.highlight() == eleth
  expect visit.says("They descend from 16 founders, and carry genes of 7.")
  expect visit.traced_line() == "Dunu ◆◆◆◆ Eleth ●"
  expect visit.says("[●] This person descends from Adun of Dunu: 4 generations and 1 boat.")
  expect visit.says("Boat: Dunu to Eleth in generation 3.")
  expect visit.says("The last carrier of Adun's genes on this line was in generation 3.")
  visit.press(right)
  expect visit.highlight() == (72, 2)
  expect visit.says("[○] This person doesn't descend from Adun of Dunu.")
    and visit.traced_line() == ""
  expect visit.says("They descend from 14 founders, and carry genes of 7.")
}

test "a trace starts on the farthest island, and the arrows cross the seas" {
  var visit = Visit.new(seed: 5, keys: "n".repeat(17) + "t")
  expect visit.highlight() == aru and visit.says("from 84 founders, and carry genes of 17.")
  expect visit.says("17 generations and 3 boats.") and visit.says("this line was in generation 4.")

  // The last boat ties with one in generation 13.
  expect visit.says("Boats: Dunu to Kesi in generation 7, Kesi to Bolo in 8, Bolo to Aru in 14.")
  expect visit.traced_line() == "Dunu ◆◆◆◆◆●●● Kesi ● Bolo ●●●●●● Aru ●●●"
  visit.press(right.repeat(13))
  expect visit.highlight() == (72, 2) and visit.says("from 64 founders, and carry genes of 20.")
  expect visit.traced_line() == "Dunu {"◆".repeat(5)} Eleth {"◆".repeat(13)}"
  expect visit.says("and 1 boat.") and visit.says("Boat: Dunu to Eleth in generation 4.")
  expect visit.says("Adun's genes came all the way.")
}

test "a carrier's line is one that the genes came down, though another has fewer boats" {
  var visit = Visit.new(seed: 9, keys: "n".repeat(10) + "t")
  visit.press(up.repeat(5) + left.repeat(24) + right.repeat(3))
  expect visit.highlight() == bolo and visit.says("from 56 founders, and carry genes of 15.")
  expect visit.says("descends from Gilo of Bolo: 10 generations and 2 boats.")
  expect visit.traced_line() == "Bolo ◆◆◆ Kesi ◆◆◆ Bolo ◆◆◆◆◆"
  expect visit.says("Boats: Bolo to Kesi in generation 2, Kesi to Bolo in 5.")
}

test "tracing a line that has ended changes neither the founder, the seas nor the history" {
  var visit = Visit.new(seed: 5, keys: "n".repeat(17) + right.repeat(3))
  expect visit.says("The line of Gilun of Dunu has ended")
  visit.press("t")
  expect visit.highlight() == dunu and visit.says("doesn't descend from Gilun of Dunu.")
  expect visit.says("from 64 founders, and carry genes of 20.")
  visit.press(down + right + right + up + left + "1")
  expect visit.says("The line of Gilun of Dunu has ended") and not visit.says("closed")
  visit.press(left.repeat(3) + "n".repeat(13))
  expect visit.says("Adun of Dunu") and visit.says("Their genes live on in 8 people.")
  expect visit.says("Have sailed 119 of")
}

test "after generation 200 the history is too long to trace, until it starts over" {
  var visit = Visit.new(seed: 5, keys: "n".repeat(200) + "t")
  expect visit.highlight() == aru and visit.says("from 92 founders, and carry genes of 26.")
  expect visit.says("200 generations and 3 boats.") and visit.says("line was in generation 15.")
  expect visit.says("●···●") and visit.says("··· shortened to fit")
  visit.press("xn t")
  expect visit.says("This history is too long to trace.") and not visit.says("[")
  expect visit.key_line() == "Any key but an arrow closes this message"
  message = visit.text()
  visit.press(right)
  visit.wait(3s)
  expect visit.text() == message
  visit.press("x")
  expect visit.says("Adun of Dunu")
  visit.press("rt")
  expect visit.exhibit.highlighted() == visit.exhibit.chosen and visit.says("from 1 founder,")
}

test "behind closed seas, a long line has no boats" {
  var visit = Visit.new(seed: 5, keys: "1234" + "n".repeat(60) + "t")
  expect visit.highlight() == dunu and visit.says("from 18 founders, and carry genes of 10.")
  expect visit.says("60 generations and no boats.") and visit.says("line was in generation 7.")
}

test "the key that closes a trace does nothing else, and an arrow with Shift doesn't close it" {
  var visit = Visit.new(keys: "n ")
  visit.wait(1s)
  before = visit.text()
  visit.press("t\x1b[1;2C")
  visit.wait(3s)
  expect visit.says("closes the trace")
  visit.press(each("n", "r", "q", "t", " ", "\r", "?", "2", "x"))
  expect visit.text() == before and not visit.session.has_quit()
}

test "a trace brings the travelers home, and otherwise leaves the map as it is" {
  var visit = Visit.new(size: each((80, 24), (103, 31), (150, 44)), keys: "nn2 ")
  at_home = visit.cells().with_marks("○●◆╳").filter(one => one.style.background != palette.night)
  visit.wait(1s)
  expect visit.says("«") or visit.text().count("»") > 1
  visit.press("t")
  on_map = visit.cells().with_marks("○●◆╳«»").filter(one => {
    one.style.background == palette.grass or one.style.background == palette.deep_water
  })

  expect on_map.map(one => (one.column, one.row, one.mark, one.style.color))
    == at_home.map(one => (one.column, one.row, one.mark, one.style.color))
}

test "whenever it's opened, a trace leaves no mark on this history or the next" (
  seed: u64,
  steps: [(Step, u8); 8],
) {
  set_time_limit(120s)
  var traced = Visit.new(seed: seed), plain = Visit.new(seed: seed)
  for (step, arrows) in steps {
    if plain.exhibit.page is none and plain.frame().columns == 80 {
      traced.press("t" + [left, right, up, down][arrows % 4].repeat(arrows % 5))
      traced.wait(200ms)
      traced.press("n")
    }

    take_step(edit traced, step)
    take_step(edit plain, step)
    expect traced.text() == plain.text()
  }

  expect traced.after("xrnn").text() == plain.after("xrnn").text()
}

test "the longest trace of the longest name is whole, and can be seen with 16 colors or 256" {
  var visit = Visit.new(seed: 5)
  for _ in 0..200 { visit.exhibit.next_generation() }
  visit.exhibit.chosen = 112
  visit.press("t")
  for _ in 0..5 {
    expect visit.says("descends from Quileth of Eleth: 200 generations") and not visit.says("…")
    expect is_legible(visit.frame(), :ansi16) and is_legible(visit.frame(), :ansi256)
    visit.press(right.repeat(3))
  }
}

test "a trace can be drawn in a window of any size, or else it closes" (columns: u8, rows: u8) {
  var visit = Visit.new(seed: 5, keys: "n".repeat(8) + "t")
  visit.resize((Int(columns), Int(rows)))
  visit.wait(app.tick)
  expect (visit.exhibit.page is not none) == (columns >= 80 and rows >= 24)
  expect visit.says("Boat: Dunu to Kesi in generation 7.") == (visit.exhibit.page is not none)
}

// The column of each boat with a carrier aboard, at 80 by 24, and the boat as it's drawn.
fn Visit.pink_boats(edit self) -> List<(Int, Text)> {
  screen = @cells()
  aboard = screen.with_marks("◆").filter(one => one.style == bold(palette.pink, palette.deep_water))
  aboard.map(one => {
    is_eastward = screen.at(one.column + 1, one.row).mark == '»'
    expect is_eastward or screen.at(one.column - 1, one.row).mark == '«'
    (one.column, if is_eastward { Text("◆»") } else { Text("«◆") })
  })
}

fn Visit.mark_at(edit self, cell: (Int, Int)) -> Char { @cells().at(cell.0, cell.1).mark }

test "b puts the founder in a boat at once, and their children are born on the next island" {
  var visit = Visit.new(seed: 5, keys: "b")
  expect visit.pink_boats() == [(50, "«◆")] and visit.family() == [0, 0, 0, 0, 0]
  expect visit.says("Generation 0 ") and visit.says("Space play")
  visit.press("n")
  expect visit.family() == [0, 0, 2, 0, 0] and visit.has_bars(2, 2) and visit.says("sailed 6 of")
  visit.press("t")
  expect visit.says("and 1 boat.") and visit.says("Boat: Dunu to Kesi in generation 0.")
}

test "B sends the first descendant on the shore, and whoever was going that way stays at home" {
  var visit = Visit.new(seed: 5, keys: "nn")
  expect visit.mark_at((58, 5)) == '◆' and visit.after("n").says("sailed 14 of")
  expect visit.says("The family lives on 1 island. Press b to send a boat.")
  visit.press("B")
  expect visit.says("The family lives on 1 island.") and not visit.offers_b()
  expect visit.mark_at((58, 5)) == ' ' and visit.pink_boats() == [(50, "«◆")]
  visit.press("n")
  expect visit.family() == [0, 0, 4, 3, 0] and visit.has_bars(7, 6) and visit.says("sailed 14 of")
}

test "a sailor who was going to sail the other way gives that up" {
  var visit = Visit.new(seed: 15, keys: "n")
  expect visit.exhibit.world.living.voyages.has(islands.Voyage { traveler: 71, to: 3 })
  expect visit.mark_at((44, 5)) == '◆'
  visit.press("b")
  expect visit.mark_at((44, 5)) == ' ' and visit.pink_boats() == [(34, "«◆")]
  visit.press("n")
  expect visit.says("Adi of Kesi") and visit.family() == [0, 3, 6, 0, 0]
  expect visit.has_bars(9, 7) and visit.says("sailed 4 of")
}

test "a sailor may have no children" {
  var visit = Visit.new(seed: 5, keys: "nnnnbn")
  expect visit.family() == [0, 0, 0, 21, 4] and visit.says("sailed 25 of")
  expect visit.says("The family lives on 2 islands. Press b to send a boat.")
}

test "a boat sails on if another founder is chosen, and no second one is sent" {
  expect Visit.new(seed: 5, keys: "b{right}b{left}n").text()
    == Visit.new(seed: 5, keys: "bn").text()
}

test "a boat in each generation takes the family to every island" {
  var visit = Visit.new(seed: 5, keys: "bn".repeat(9))
  expect visit.family() == [20, 24, 5, 6, 1] and visit.says("sailed 45 of")
  expect visit.says("The family lives on every island, but its founder's genes are gone.")
  expect not visit.offers_b()
}

test "neither everybody's ancestor nor a line that has ended sends anybody" {
  var visit = Visit.new(seed: 5, keys: "n".repeat(17) + "b")
  expect visit.says("Adun of Dunu is everybody's ancestor")
  visit.press(right.repeat(3) + "b")
  expect visit.says("The line of Gilun of Dunu has ended")
    and visit.exhibit.world.living.sent is none
  visit.press(left.repeat(3) + "n".repeat(13))
  expect visit.says("Their genes live on in 8 people.") and visit.says("sailed 119 of")
}

test "on an open page, b only closes it" {
  var visit = Visit.new(seed: 5, keys: "?btbn")
  expect visit.family() == [0, 0, 0, 2, 0] and visit.says("sailed 5 of")
}

test "b takes the other crossing if one is closed, and sends nobody if both are" {
  expect Visit.new(seed: 5, keys: "3b").pink_boats() == [(62, "◆»")]
  expect Visit.new(seed: 5, keys: "34b34nnn").text() == Visit.new(seed: 5, keys: "nnn").text()

  // A b that sent nobody hasn't used up the generation's boat.
  expect Visit.new(seed: 5, keys: "34b3b").pink_boats() == [(50, "«◆")]
}

test "closing its sea turns a sent boat back, until the sea is opened again" {
  var visit = Visit.new(seed: 5, keys: "b3b")
  expect visit.pink_boats().is_empty() and visit.family() == [0, 0, 0, 1, 0]
  expect visit.after("n").family()[2] == 0
  expect visit.after("3n").text() == Visit.new(seed: 5, keys: "bn").text()
}

test "a trace brings a sent boat's sailor home, and they sail on when it closes" {
  var visit = Visit.new(seed: 5, keys: "bt")
  expect visit.highlight() == (52, 5) and visit.pink_boats().is_empty()
  visit.press("x")
  expect visit.pink_boats() == [(50, "«◆")]
}

test "while it plays, b leaves the clock alone, and the boat lands as the generation ends" {
  wait = each(0s, 400ms, 1s, 2400ms)
  var visit = Visit.new(seed: 5, keys: " ")
  visit.wait(wait)
  visit.press("b")
  expect visit.pink_boats().size == 1 and visit.says("Space pause")
  visit.wait(2400ms - wait)
  expect visit.pink_boats() == [(47, "«◆")] and visit.says("Generation 0 ")
  visit.wait(100ms)
  expect visit.family() == [0, 0, 2, 0, 0] and visit.says("sailed 6 of")
}

test "the longest banner that offers b is whole" {
  var visit = Visit.new(seed: 5, keys: "1234" + "n".repeat(60) + "1234bn")
  expect visit.family().map(count => count > 0) == [false, false, true, true, true]
  expect visit.detail()
    == "The family lives on 3 islands, but its founder's genes are gone. b sends a boat."
}

// Chromosomes and their pieces are counted from 1.
data Light { chromosome: Int, piece: Int }

// The lights in the upper halves of a row of chromosomes, and those in the lower.
fn Visit.lights(edit self, title: Str) -> (List<Light>, List<Light>) {
  row = @text().lines().find_where(line => line.contains(title)) else panic("there's no {title}")
  screen = @cells()
  var upper = List<Light>(), lower = List<Light>()
  for nth, (start, size) in parts.chromosomes {
    for at in 0..size {
      light = Light { chromosome: nth + 1, piece: at + 1 }
      mark = screen.at(panel_column + start + at, row).mark
      if mark is '▀' | '█' { upper.push(light) }
      if mark is '▄' | '█' { lower.push(light) }
    }
  }

  (upper, lower)
}

fn pieces(chromosome: Int, from: Int, to: Int) -> List<Light> {
  List.filled_by(to - from + 1, nth => Light { chromosome, piece: from + nth })
}

test "the top carrier has none of the pieces that everybody has lost" {
  var visit = Visit.new(seed: 5, keys: "n".repeat(9))
  expect visit.lights("Genes left") == ([], pieces(1, from: 5, to: 21) + pieces(2, from: 1, to: 3))
  (upper, lower) = visit.lights("Top carrier")
  expect upper.is_empty()
    and (lower == pieces(1, from: 5, to: 18) or lower == pieces(1, from: 8, to: 21))
}

test "the top carrier's lights are in the halves that the founder had them in" {
  var visit = Visit.new(seed: 38, keys: "nnn")
  expect visit.lights("Top carrier")
    == (pieces(1, from: 1, to: 2) + pieces(2, from: 10, to: 15), pieces(1, from: 3, to: 19))
}

test "somebody with 7 of the founder's pieces beats somebody with 11 copies of 6" {
  var visit = Visit.new(seed: 38, keys: "nnn12" + "n".repeat(12))
  title = each("Genes left", "Top carrier")
  expect visit.has_bars(96, 20)
    and visit.lights(title) == (pieces(2, from: 1, to: 6) + pieces(2, from: 15, to: 15), [])
}
