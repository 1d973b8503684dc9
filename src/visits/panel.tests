// The chart and the two rows of chromosomes, as they are on the whole screen.
import ../palette
import ./parts { chart_column, panel_column }
import ./visit { Visit }

// The eighths of a row that are pink, and those that are gold, in the chart's newest column.
fn Visit.newest_column(edit self) -> (Int, Int) {
  (screen, rows) = (@cells(), @rows())
  axis_row = rows.news - 1
  for column in reverse chart_column..@frame().columns - 1 {
    pink = screen.eighths_of(palette.pink, column, rows.panel, axis_row)
    gold = screen.eighths_of(palette.gold, column, rows.panel, axis_row)
    if pink + gold > 0 { return (pink, gold) }
  }

  panic("the chart is empty")
}

// The words on the chart's axis, which shares its row with the count of those who have sailed.
fn Visit.axis(edit self) -> Text {
  @row(@rows().news - 1).words().list().last_items(3).join(" ")
}

// Chromosomes and their pieces are counted from 1.
data Light { chromosome: Int, piece: Int }

// The lights in the upper halves of a row of chromosomes, and those in the lower.
fn Visit.lights(edit self, title: Str) -> (List<Light>, List<Light>) {
  row = @text().lines().find_where(line => line.contains(title)) else panic("there's no {title}")
  screen = @cells()
  var upper = List<Light>(), lower = List<Light>()
  for nth, (start, size) in parts.chromosomes {
    for at in 0..size {
      light = Light { chromosome: nth + 1, piece: at + 1 }
      mark = screen.at(panel_column + start + at, row).mark
      if mark is '▀' | '█' { upper.push(light) }
      if mark is '▄' | '█' { lower.push(light) }
    }
  }

  (upper, lower)
}

fn pieces(chromosome: Int, from: Int, to: Int) -> List<Light> {
  List.filled_by(to - from + 1, nth => Light { chromosome, piece: from + nth })
}

test "the chart doesn't lose the genes of a small family, and find them again" {
  var visit = Visit.new(seed: 5, keys: "nnnn")
  expect visit.has_bars(16, 9) and visit.newest_column().0 == 3
  visit.press("n")
  expect visit.has_bars(24, 8) and visit.newest_column().0 == 3
  visit.press("n")
  expect visit.newest_column().0 == 2
}

test "the chart doesn't double the carriers of a small family" {
  var visit = Visit.new(seed: 9, keys: "nnnn")
  expect visit.has_bars(21, 8) and visit.newest_column().0 == 3
}

test "a small family with no carriers is all gold on the chart" {
  var visit = Visit.new(seed: 5, keys: "1234" + "n".repeat(60))
  expect visit.has_bars(24, 0) and visit.newest_column() == (0, 7)
}

test "the chart moves on after generation 100, and the banner keeps the dates that it drops" {
  var visit = Visit.new(seed: 5, keys: "n".repeat(100))
  expect visit.axis() == "generation 0 100"
  visit.press("n".repeat(30))
  expect visit.axis() == "generation 30 130" and visit.says("sailed 520 of 15,600")
  expect visit.detail() == "Reached everyone in generation 17. Last piece lost in generation 107."
}

test "the top carrier has none of the pieces that everybody has lost" {
  var visit = Visit.new(seed: 5, keys: "n".repeat(9))
  expect visit.lights("Genes left") == ([], pieces(1, from: 5, to: 21) + pieces(2, from: 1, to: 3))
  (upper, lower) = visit.lights("Top carrier")
  expect upper.is_empty()
    and (lower == pieces(1, from: 5, to: 18) or lower == pieces(1, from: 8, to: 21))
}

test "the top carrier's lights are in the halves that the founder had them in" {
  var visit = Visit.new(seed: 38, keys: "nnn")
  expect visit.lights("Top carrier")
    == (pieces(1, from: 1, to: 2) + pieces(2, from: 10, to: 15), pieces(1, from: 3, to: 19))
}

test "somebody with 7 of the founder's pieces beats somebody with 11 copies of 6" {
  var visit = Visit.new(seed: 38, keys: "nnn12" + "n".repeat(12))
  title = each("Genes left", "Top carrier")
  expect visit.has_bars(96, 20)
    and visit.lights(title) == (pieces(2, from: 1, to: 6) + pieces(2, from: 15, to: 15), [])
}
