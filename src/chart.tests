import ./cells { Cells }
import ./family

fn drawn(history: [Tally], number: Size) -> List<Text> {
  var frame = Frame.new((31, 3))
  draw(edit frame, history, number)
  frame.text().lines().map(row => Text(row.trim_end()))
}

test "a short history has a column for each generation" {
  history = [1, 30, 90, 120].map(descendants => Tally { descendants, carriers: 0 })
  expect drawn(history, 3) == ["  ▄█", "▁▄██", "generation 0                 30"]
}

test "a long history is squeezed in, and ends with the living" {
  var history = List.filled(100, Tally { descendants: 60, carriers: 0 })
  history.push(Tally { descendants: 120, carriers: 0 })
  expect drawn(history, 500)
    == [" ".repeat(30) + "█", "█".repeat(31), "generation 400              500"]
}

expect cell(20, 3) == ("▃", ink(palette.pink, palette.gold))
expect cell(3, 3) == ("▃", ink(palette.pink, palette.slate))
expect cell(4, -5) == ("▄", ink(palette.gold, palette.slate))

test give_way {
  5, 3, 4   => 3
  6, 3, 4   => 8
  6, 4, 4   => 4
  9, 3, 4   => 9
  11, 8, 4  => 11
  31, 25, 4 => 25
  32, 25, 4 => 32
}

test "carriers are drawn in pink, in front of the descendants in gold" {
  var frame = Frame.new((31, 5))
  draw(edit frame, [Tally { descendants: 105, carriers: 45 }], 0)
  cells = Cells.of(frame)
  expect List.filled_by(4, row => (cells.at(0, row).mark, cells.at(0, row).style)) == [
    ('▄', ink(palette.gold, palette.slate)),
    ('█', ink(palette.gold, palette.slate)),
    ('▄', ink(palette.pink, palette.gold)),
    ('█', ink(palette.pink, palette.gold)),
  ]
}

// The chart on a screen of 80 by 24.
fn smallest(history: [Tally]) -> Text {
  var frame = Frame.new((25, 5))
  draw(edit frame, history, history.size - 1)
  frame.text()
}

test "a family that reaches everyone in generation 19 reaches the top then" {
  var history = List.filled(19, Tally { descendants: 60, carriers: 0 })
  history.push(Tally { descendants: 120, carriers: 0 })
  expect smallest(history).lines()[0].contains("█")
}

test "a family that misses three people doesn't reach the top" {
  expect not smallest([Tally { descendants: 117, carriers: 0 }]).lines()[0].contains("█")
}

type Number = Int where 0 <= it < family.max_history

test "the living generation is drawn, and nothing after it, whatever the width" (number: Number) {
  columns = each(25, 26, 30, 31, 45, 100, 101, 185)
  var history = List.filled(number, Tally { descendants: 1, carriers: 0 })
  history.push(Tally { descendants: 120, carriers: 0 })
  var frame = Frame.new((columns, 2))
  draw(edit frame, history, number)
  shown = frame.text().lines()[0].trim_end()
  expect shown.ends_with("█") and shown.replace("█", "").replace("▁", "").is_empty()

  // It starts within a column of where the axis has it.
  expect (shown.count("▁") - number * (columns - 1) / max(number, 30)).abs() <= 1
}

// The fewest eighths that are at least this share of the chart, and short of the top unless it's
// all.
fn rounded(count: Int, rows: Int) -> Int {
  if count == 120 { return 8 * rows }
  var top = 0
  while top * 120 < count * 8 * rows and top < 8 * rows - 1 { top += 1 }
  top
}

// Tries every height for the top of the gold, and takes the nearest, or the lower of two.
fn nearest_gold(tally: Tally, rows: Int) -> Int {
  (wanted, pink) = (rounded(tally.descendants, rows), rounded(tally.carriers, rows))
  var best = pink
  for top in pink + 1..=8 * rows {
    needs_three_colors = pink % 8 != 0 and top / 8 == pink / 8
    is_wrongly_full = top == 8 * rows and tally.descendants < 120
    if needs_three_colors or is_wrongly_full { continue }
    if (top - wanted).abs() < (best - wanted).abs() { best = top }
  }

  best
}

// A chart has 4 rows or 9, depending on the window.
test "in any family, the pink is exact, and the gold is as near as its cell allows" {
  rows = each(4, 9)
  for descendants in 0..=120 {
    history = List.filled_by(descendants + 1, carriers => Tally { descendants, carriers })
    var frame = Frame.new((max(history.size, 31), rows + 1))
    draw(edit frame, history, descendants)
    cells = Cells.of(frame)
    for column, tally in history {
      pink = cells.eighths_of(palette.pink, column, 0, rows)
      top = pink + cells.eighths_of(palette.gold, column, 0, rows)
      expect (tally, pink) == (tally, rounded(tally.carriers, rows))
      expect (tally, top) == (tally, nearest_gold(tally, rows))
      expect top + cells.eighths_of(palette.slate, column, 0, rows) == 8 * rows
      expect (pink > 0) == (tally.carriers > 0)
      expect (top == 0) == (descendants == 0) and (top == 8 * rows) == (descendants == 120)
    }
  }
}
