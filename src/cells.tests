// Reads a frame back a cell at a time, so that tests can see where things are, and in what colors.
import colors { ColorSupport }
import extra/tui { Color, Frame, Style }
import ./app { App }
import ./sea_map

// What a terminal of 80 by 24 shows after this output.
pub fn replay(output: [u8]) -> Frame {
  var pane = tui.Pane.new(80, 24, 0)
  _ = pane.push(output)
  pane.frame(0)
}

// Whether a terminal with these colors shows nothing of a frame in the color of its background.
pub fn is_legible(frame: Frame, support: ColorSupport) -> Bool {
  shown = replay(frame.runs().map(runs => tui.format_runs(runs, support)).join("\r\n"))
  expect shown.text().words().list() == frame.text().words().list()
  shown.runs()
    .all(runs => runs.all(run => run.text.is_blank() or run.style.color != run.style.background))
}

pub data Cell { mark: Char = ' ', style: Style = Style {} }

pub type Cells { rows: List<List<Cell>> }

// Every character that the exhibit draws is one cell wide.
pub fn Cells.of(frame: Frame) -> Cells {
  var rows = List<List<Cell>>()
  for runs in frame.runs() {
    var row = List<Cell>()
    for run in runs {
      for mark in run.text.chars { row.push(Cell { mark, style: run.style }) }
    }

    row.grow_to(frame.columns, Cell {})
    rows.push(row)
  }

  Cells { rows }
}

// The map alone. The default is its size on a screen of 80 by 24.
pub fn Cells.of_map(exhibit: App, size: (Int, Int) = (80, 9)) -> Cells {
  var frame = Frame.new(size)
  sea_map.draw(edit frame, exhibit)
  Cells.of(frame)
}

pub fn Cells.at(self, column: Int, row: Int) -> Cell { @rows[row][column] }

pub data Found { column: Int, row: Int, mark: Char, style: Style }

// The cells that have one of these marks, from west to east, and within a column from the top.
pub fn Cells.with_marks(self, marks: Str) -> List<Found> {
  wanted = marks.char_list()
  var found = List<Found>()
  for row, cells in @rows {
    for column, cell in cells {
      if wanted.has(cell.mark) {
        found.push(Found { column, row, mark: cell.mark, style: cell.style })
      }
    }
  }

  found.sort_by_int(one => one.column)
  found
}

// How many eighths of a row have this color, in one column of a chart that takes up these rows.
pub fn Cells.eighths_of(self, color: Color, column: Int, top: Int, bottom: Int) -> Int {
  var total = 0
  for row in top..bottom {
    cell = @at(column, row)
    filled = " ▁▂▃▄▅▆▇█".char_list().find(cell.mark) else panic("{cell.mark} isn't part of a chart")
    if cell.style.color == color { total += filled }
    if cell.style.background == color { total += 8 - filled }
  }

  total
}
