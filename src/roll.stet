// The roll of founders: a mark for each under their island, which shows how their family stands.
import extra/tui { Frame }
import ./app { App }
import ./direction { Direction }
import ./genome { Founder }
import ./islands { island_of, island_size, population }
import ./palette { bold, ink }
import ./sea_map
import ./standing { Standing }

// Founders are listed in columns of this many.
pub const rows = 2

const spaced_legend_columns = 85

// The founder who's next to this one on the roll, which wraps around at its edges.
pub fn neighbor(founder: Founder, direction: Direction) -> Founder {
  row = founder % rows
  match direction {
    :left => (founder - rows).floor_mod(population)
    :right => (founder + rows) % population
    :up => founder - row + (row - 1).floor_mod(rows)
    :down => founder - row + (row + 1) % rows
  }
}

// Draws the marks, and a row below them that says what they mean.
pub fn draw(edit frame: Frame, exhibit: App) {
  for row in 0..=rows {
    frame.put(0, row, " ".repeat(frame.columns), ink(palette.gray, palette.slate))
  }

  step = max(frame.columns / 65, 1)
  for founder in 0..population {
    from_middle = (founder % island_size - island_size / 2).floor_div(rows)
    column = sea_map.middle_column(island_of(founder), frame.columns) + from_middle * step
    standing = Standing.of(exhibit.world, founder)
    style = tui.Style { ..ink(standing.color, palette.slate), reverse: founder == exhibit.chosen }
    frame.put(column, founder % rows, standing.mark, style)
  }

  // At 80 columns the legend takes the whole row, so it's only spaced out in a wider window.
  space = if frame.columns >= spaced_legend_columns { " " } else { "" }
  frame.put(0, rows, "{space}Founders:", bold(palette.gray, palette.slate))
  for standing in Standing.all {
    frame.append("{space} {standing.mark} ", ink(standing.color, palette.slate))
    frame.append(standing.meaning, ink(palette.gray, palette.slate))
  }
}

test "each arrow undoes its opposite" {
  founder = each(0..population)
  expect neighbor(neighbor(founder, :left), :right) == founder
  expect neighbor(neighbor(founder, :up), :down) == founder
}

test "the arrows reach every founder" {
  var seen = Set<Founder>(), founder: Founder = 0
  for _ in 0..population / rows {
    seen.extend([founder, neighbor(founder, :down)])
    founder = neighbor(founder, :right)
  }

  expect seen.size == population
}
