// A visit runs the view with no terminal, so that a test can press keys and read the screen.
import extra/term_ui as ui
import extra/tui { Frame }
import ../app { App }
import ../cells { Cells }
import ../palette
import ../view
import ./parts { Rows }

pub const left = "\x1b[D"
pub const right = "\x1b[C"
pub const up = "\x1b[A"
pub const down = "\x1b[B"

pub data Visit { exhibit: App, session: ui.Session, is_in_gallery: Bool }

// Starts the exhibit, and presses these keys.
pub fn Visit.new(
  size: (Int, Int) = (80, 24),
  seed: u64 = 1,
  is_in_gallery: Bool = false,
  keys: Str = "",
) -> Visit {
  var visit = Visit { exhibit: App.new(seed), session: ui.Session.new(size), is_in_gallery }
  _ = visit.frame()
  visit.press(keys)
  visit
}

pub fn Visit.press(edit self, keys: Str) {
  @session.send_keys(keys)
  _ = @frame()
}

// Tries these keys on a copy of the visit.
pub fn Visit.after(self, keys: Str) -> Visit {
  var visit = copy self
  visit.press(keys)
  visit
}

pub fn Visit.wait(edit self, time: Duration) {
  for _ in 0..time.ms() / app.tick.ms() {
    @session.advance(app.tick)
    _ = @frame()
  }
}

pub fn Visit.resize(edit self, size: (Int, Int)) {
  @session.resize(size)
  _ = @frame()
}

pub fn Visit.frame(edit self) -> Frame {
  @session.render((edit provider) => with ui.View = edit provider {
    view.show(edit @exhibit, @is_in_gallery)
  })
}

pub fn Visit.cells(edit self) -> Cells { Cells.of(@frame()) }

pub fn Visit.text(edit self) -> Text { @frame().text() }

pub fn Visit.says(edit self, words: Str) -> Bool { @text().contains(words) }

pub fn Visit.rows(edit self) -> Rows { Rows.of(@frame().rows) }

// The text of one row, without the spaces around it.
pub fn Visit.row(edit self, number: Int) -> Text { @text().lines()[number].trim() }

pub fn Visit.headline(edit self) -> Text { @row(@rows().headline) }

pub fn Visit.detail(edit self) -> Text { @row(@rows().detail) }

pub fn Visit.key_line(edit self) -> Text { @row(@rows().keys) }

pub fn Visit.offers_b(edit self) -> Bool {
  @says("Press b to send a boat.") or @says("b sends a boat.")
}

pub fn Visit.has_bars(edit self, descendants: Int, carriers: Int) -> Bool {
  top = @rows().panel
  @row(top).contains(" {descendants} of 120") and @row(top + 1).contains(" {carriers} of 120")
}

// How many descendants are standing on each island at 80 by 24, from Aru to Eleth.
pub fn Visit.family(edit self) -> List<Int> {
  ashore = @cells().with_marks("●◆").filter(one => one.style.background == palette.grass)
  List.filled_by(5, island => ashore.count(one => one.column / 16 == island))
}

// The column and row of the one person who's highlighted on the map.
pub fn Visit.highlight(edit self) -> (Int, Int) {
  screen = @cells()
  [one] = screen.with_marks("○●◆").filter(found => found.style.reverse) else panic("not just one")
  expect screen.at(one.column - 1, one.row).mark == '['
  expect screen.at(one.column + 1, one.row).mark == ']'
  (one.column, one.row)
}
