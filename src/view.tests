// A Session runs the view with no terminal.
import extra/tui { Frame }

const left = "\x1b[D"
const right = "\x1b[C"
const down = "\x1b[B"

type Visit { exhibit: App, session: ui.Session }

fn Visit.new(size: (Int, Int) = (80, 24)) -> Visit {
  var visit = Visit { exhibit: App.new(1), session: ui.Session.new(size) }
  _ = visit.frame()
  visit
}

fn Visit.frame(edit self) -> Frame {
  @session.render((edit provider) => with ui.View = edit provider { show(edit @exhibit) })
}

fn Visit.text(edit self) -> Text { @frame().text() }

fn Visit.press(edit self, keys: Str) {
  @session.send_keys(keys)
  _ = @frame()
}

fn Visit.wait(edit self, time: Duration) {
  for _ in 0..time.ms() / app.tick.ms() {
    @session.advance(app.tick)
    _ = @frame()
  }
}

test "a generation passes every two and a half seconds" {
  var visit = Visit.new()
  visit.press(" ")
  visit.wait(2400ms)
  expect visit.text().contains("Generation 0 · year 0")
  visit.wait(100ms)
  expect visit.text().contains("Generation 1 · year 25")
}

test "time stands still before Space, and after a second Space" {
  var visit = Visit.new()
  visit.wait(3s)
  expect visit.exhibit.world.number == 0
  visit.press(" ")
  visit.wait(3s)
  visit.press(" ")
  visit.wait(3s)
  expect visit.exhibit.world.number == 1
}

test "the arrows choose a founder at any time, and don't change history" {
  var visit = Visit.new(), untouched = Visit.new()
  visit.exhibit.chosen = 0
  visit.press(right + down)
  expect visit.text().contains("Dala of Aru")
  visit.press("nnn" + left + left)
  expect visit.text().contains("Zaneth of Eleth")
  untouched.press("NNN")
  expect visit.exhibit.world.living.parents == untouched.exhibit.world.living.parents
}

test "a digit closes its own crossing, and opens it again" {
  crossing = each(0..4)
  var visit = Visit.new(), expected = islands.all_open
  expected[crossing] = false
  visit.press("{crossing + 1}")
  expect visit.exhibit.world.seas == expected and visit.text().contains("{crossing + 1} closed")
  visit.press("{crossing + 1}")
  expect visit.exhibit.world.seas == islands.all_open and not visit.text().contains("closed")
}

test "the roll marks each founder's fate" {
  var visit = Visit.new()
  visit.press("n".repeat(25))
  lines = visit.exhibit.world.lines
  text = visit.text()

  // Each mark is in the legend once too.
  expect text.count("•") - 1 == lines.count(family => family.fate == :undecided)
  expect text.count("×") - 1 == lines.count(family => family.fate == :ended)
  expect text.count("☼") - 1 == lines.count(family => family.is_ghost())
  expect text.count("☼") + text.count("♦") - 2 == lines.count(family => family.fate == :universal)
}

test "the screen announces a universal ancestor just when the map has nobody else" {
  var visit = Visit.new(), was_announced = false
  for _ in 0..40 {
    visit.press("n")
    text = visit.text()
    was_announced = text.contains("is everybody's ancestor")
    expect was_announced == not text.contains("○")
  }

  expect was_announced
}

test "r starts a different world, which waits" {
  var visit = Visit.new()
  visit.press(" n")
  parents = copy visit.exhibit.world.living.parents
  visit.press("r")
  expect visit.exhibit.world.number == 0 and not visit.exhibit.is_running
  visit.press("n")
  expect visit.exhibit.world.living.parents != parents
}

test "any key, even one that does nothing, shows that a visitor is there" {
  var visit = Visit.new()
  visit.wait(20s)
  visit.press("x")
  visit.wait(20s)
  expect not visit.exhibit.is_running
  visit.wait(10s)
  expect visit.exhibit.is_running
}

test "? explains the exhibit while time stands still, and the next key only closes it" {
  var visit = Visit.new()
  visit.press(" ?")
  visit.wait(3s)
  expect visit.text().contains("What am I looking at?") and visit.text().contains("Press any key")
  visit.press(each("n", "q", " ", "?", left))
  expect not visit.text().contains("What am I looking at?") and not visit.session.has_quit()
  expect visit.exhibit.world.number == 0 and visit.exhibit.is_running
}

// The keys are drawn from those that the screen listens for, with some time after each.
test "whatever is pressed, the banner agrees with the map" (choices: [u8; 24]) {
  var visit = Visit.new()
  visit.press("n".repeat(12))
  for choice in choices {
    events = visit.session.active_events()
    visit.session.send_event(events[choice % events.size])
    visit.wait(200ms)
    text = visit.text()
    if visit.exhibit.is_explaining { continue }

    // The panel has one ● and one ◆ of its own.
    descendants = text.count("●") + text.count("◆") - 2
    expect text.contains("is everybody's ancestor") == (descendants == islands.population)
    expect text.contains("has ended") == (descendants == 0)
    expect not text.contains("…")
  }
}

test "a window that's too small says what it needs" {
  var visit = Visit.new(each((79, 24), (80, 23)))
  expect visit.text().contains("at least 80 by 24")
}

test "a screen of any size can be drawn" (columns: u8, rows: u8) {
  var visit = Visit.new((Int(columns), Int(rows)))
  expect visit.frame().rows == rows
}
