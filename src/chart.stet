// A chart of a founder's descendants over the generations, with the carriers in front of them.
import extra/tui { Color, Frame, Style }
import ./islands { population }
import ./family { Tally }
import ./palette { ink }

// The chart starts with room for this many generations, and squeezes in more as they come.
const first_span = 30

const eighths: [Str; 9] = [" ", "▁", "▂", "▃", "▄", "▅", "▆", "▇", "█"]

// `history` ends with generation `number`. The last row of the frame is the axis.
pub fn draw(edit frame: Frame, history: [Tally], number: Size) {
  rows = frame.rows - 1
  living = history.size - 1
  span = max(living, first_span)
  steps = max(frame.columns - 1, 1)
  for column in 0..frame.columns {
    // A narrow chart skips some generations, but a column that would skip the living one shows it.
    (previous, at) = ((column - 1) * span / steps, column * span / steps)
    tally = if at <= living or previous < living {
      history[min(at, living)]
    } else {
      Tally { descendants: 0, carriers: 0 }
    }

    pink = height(tally.carriers, rows)
    gold = give_way(height(tally.descendants, rows), pink, rows)
    for row in 0..rows {
      below = 8 * (rows - 1 - row)
      (mark, style) = cell(gold - below, pink - below)
      frame.put(column, row, mark, style)
    }
  }

  first = number + 1 - history.size
  last = "{first + span}"
  frame.put(0, rows, "generation {first}", ink(palette.gray))
  frame.put(frame.columns - last.size, rows, last, ink(palette.gray))
}

// In eighths of a row. It rounds up, so that one person can be seen, but never to the top.
fn height(count: Size, rows: Int) -> Int {
  require count <= population and rows > 0

  // A column is empty only for nobody, and full only for everybody.
  claim 0 <= result <= 8 * rows
  claim (result == 0) == (count == 0) and (result == 8 * rows) == (count == population)

  if count == population { return 8 * rows }
  min((8 * rows * count).ceil_div(population), 8 * rows - 1)
}

// A cell has only two colors, so the gold can't end above the pink inside the same one.
spec fn can_show(gold: Int, pink: Int) -> Bool { gold == pink or 8 * gold.floor_div(8) >= pink }

// The height at which the gold is drawn. If it ends in the same cell as the pink, that's the top of
// the pink or of the cell.
fn give_way(gold: Int, pink: Int, rows: Int) -> Int {
  require 0 <= pink <= gold <= 8 * rows

  // It moves to the nearest height that can be shown, and never empties a column or fills one.
  claim can_show(result, pink) and result <= 8 * rows
  claim every other in 0..8 * rows {
    if can_show(other, pink) { (result - gold).abs() <= (other - gold).abs() }
  }

  claim (result == 0) == (gold == 0) and (result == 8 * rows) == (gold == 8 * rows)

  ceiling = pink.round_up(8)
  if gold >= ceiling { return gold }
  if ceiling - gold < gold - pink and ceiling < 8 * rows { ceiling } else { pink }
}

// Whether just this many eighths of a cell have the color. Its mark fills it from the floor.
spec fn has_eighths(drawn: (Str, Style), color: Color, count: Int) -> Bool {
  (mark, style) = drawn
  any filled in 0..=8 {
    mark == eighths[filled]
      and count
        == (if style.color == color { filled } else { 0 })
          + (if style.background == color { 8 - filled } else { 0 })
  }
}

// Takes how far each color rises above the cell's floor.
fn cell(gold: Int, pink: Int) -> (Str, Style) {
  // Whatever the gold does, the pink is exact.
  claim has_eighths(result, palette.pink, pink.clamp(0, 8))
  claim if can_show(gold, pink) {
    has_eighths(result, palette.gold, gold.clamp(0, 8) - pink.clamp(0, 8))
  }

  if pink <= 0 {
    return (eighths[gold.clamp(0, 8)], ink(palette.gold, palette.slate))
  }

  (eighths[min(pink, 8)], ink(palette.pink, if gold >= 8 { palette.gold } else { palette.slate }))
}
