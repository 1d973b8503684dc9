// Draws the islands and the people on them.
import extra/tui { Color, Frame }
import ./app { App }
import ./genome { Founder }
import ./islands { Island, Place, island_count, island_of, island_size }
import ./palette { Kinship, ink }
import ./person { Person }

const people_in_row = [3, 4, 5, 5, 4, 3]
const rows_of_people = people_in_row.size

// Where the places are on an island, from west to east: half steps from its middle, and a row.
const spots = spots_in_rows().sorted()

fn spots_in_rows() -> List<(Int, Int)> {
  var found = List<(Int, Int)>()
  for row, count in people_in_row {
    for nth in 0..count { found.push((2 * nth - (count - 1), row)) }
  }

  found
}

// The column of an island's middle, on a screen this wide.
pub fn middle_column(island: Island, columns: Int) -> Int {
  (2 * island + 1) * columns / (2 * island_count)
}

// The size of the map, and the columns and rows from one person to the next.
data Layout { columns: Int, rows: Int, step_x: Int, step_y: Int }

fn Layout.of(frame: Frame) -> Layout {
  step_x = max(frame.columns / 40, 2)
  step_y = (frame.rows / 8).clamp(1, (step_x + 1) / 2)
  Layout { columns: frame.columns, rows: frame.rows, step_x, step_y }
}

// The row of an island's northernmost people. Every other island lies a little to the south.
fn Layout.top_row(self, island: Island) -> Int {
  height = (rows_of_people - 1) * @step_y + 1
  (@rows - height - @step_y) / 2 + island % 2 * @step_y
}

fn Layout.cell_of(self, place: Place) -> (Int, Int) {
  island = island_of(place)
  (half_steps, row) = spots[place % island_size]
  column = middle_column(island, @columns) + (half_steps * @step_x).floor_div(2)
  (column, @top_row(island) + row * @step_y)
}

// The color of the ground or the water in half of a cell. An island is an oval with a wavy coast.
fn Layout.terrain(self, column: Int, half_row: Int) -> Color {
  island = column * island_count / @columns
  middle = F64(2 * @top_row(island) + (rows_of_people - 1) * @step_y) + 0.5
  x = F64(column - middle_column(island, @columns)) / (2.8 * F64(@step_x))
  y = (F64(half_row) - middle) / (6.3 * F64(@step_y) + 1.0)
  angle = y.atan2(x)
  coast =
    1.0 + 0.06 * (3.0 * angle + 2.1 * F64(island)).sin() + 0.04 * (5.0 * angle - F64(island)).sin()
  distance = (x * x + y * y).sqrt() / coast
  if distance < 1.0 {
    palette.grass
  } else if distance < 1.17 {
    palette.shallows
  } else {
    palette.deep_water
  }
}

pub fn kinship(someone: Person, founder: Founder) -> Kinship {
  claim (result == :carrier) == someone.genome.has_piece_of(founder)
  claim (result != :unrelated) == someone.ancestors[founder]

  if someone.carries(founder) { return :carrier }
  if someone.descends_from(founder) { :descendant } else { :unrelated }
}

pub fn draw(edit frame: Frame, app: App) {
  layout = Layout.of(frame)
  draw_terrain(edit frame, layout)
  for place, someone in app.world.living.people {
    (column, row) = layout.cell_of(place)
    kin = kinship(someone, app.chosen)
    frame.put(column, row, kin.mark, ink(kin.color, palette.grass))
  }
}

fn draw_terrain(edit frame: Frame, layout: Layout) {
  for row in 0..layout.rows {
    for column in 0..layout.columns {
      (upper, lower) = (layout.terrain(column, 2 * row), layout.terrain(column, 2 * row + 1))
      frame.put(column, row, if upper == lower { " " } else { "▀" }, ink(upper, lower))
    }
  }
}
