// A Session runs the view with no terminal.
import extra/tui { Frame }

type Visit { exhibit: App, session: ui.Session }

fn Visit.new(size: (Int, Int) = (80, 24)) -> Visit {
  var visit = Visit { exhibit: App.new(1), session: ui.Session.new(size) }
  _ = visit.frame()
  visit
}

fn Visit.frame(edit self) -> Frame {
  @session.render((edit provider) => with ui.View = edit provider { show(edit @exhibit) })
}

fn Visit.text(edit self) -> Text { @frame().text() }

fn Visit.wait(edit self, time: Duration) {
  for _ in 0..time.ms() / app.tick.ms() {
    @session.advance(app.tick)
    _ = @frame()
  }
}

test "a generation passes every two and a half seconds" {
  var visit = Visit.new()
  visit.wait(2400ms)
  expect visit.text().contains("Generation 0 · year 0")
  visit.wait(100ms)
  expect visit.text().contains("Generation 1 · year 25")
}

test "a window that's too small says what it needs" {
  var visit = Visit.new(each((79, 24), (80, 23)))
  expect visit.text().contains("at least 80 by 24")
}

test "a screen of any size can be drawn" (columns: u8, rows: u8) {
  var visit = Visit.new((Int(columns), Int(rows)))
  expect visit.frame().rows == rows
}
