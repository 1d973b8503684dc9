// Draws the islands, the people on them and the crossings between them.
import extra/tui { Color, Frame }
import ./app { App }
import ./islands {
  Crossing, Island, Place, Voyage, crossing_count, could_settle, island_count, island_of,
  island_size,
}
import ./kinship { Kinship }
import ./names
import ./palette { bold, ink }

// The column of an island's middle, on a screen this wide.
pub fn middle_column(island: Island, columns: Int) -> Int {
  (2 * island + 1) * columns / (2 * island_count)
}

fn strait_column(crossing: Crossing, columns: Int) -> Int {
  (crossing + 1) * columns / island_count
}

// The age at which travelers put to sea. Until then they're shown at home, except that a boat
// which a visitor sent waits just off the shore.
const sailing_age = 5

// The size of the map, and the columns and rows from one person to the next.
type Layout { columns: Int, rows: Int, step_x: Int, step_y: Int }
  claim @step_x == max(@columns / 40, 2)

fn Layout.of(frame: Frame) -> Layout {
  step_x = max(frame.columns / 40, 2)
  step_y = (frame.rows / 8).clamp(1, (step_x + 1) / 2)
  Layout { columns: frame.columns, rows: frame.rows, step_x, step_y }
}

// The row of an island's northernmost people. Every other island lies a little to the south.
fn Layout.top_row(self, island: Island) -> Int {
  height = (islands.rows_of_people - 1) * @step_y + 1
  (@rows - height - @step_y) / 2 + island % 2 * @step_y
}

fn Layout.cell_of(self, place: Place) -> (Int, Int) {
  island = island_of(place)
  (half_steps, row) = islands.spot_of(place)
  column = middle_column(island, @columns) + (half_steps * @step_x).floor_div(2)
  (column, @top_row(island) + row * @step_y)
}

// Where a boat's left half is at this age. Those that sail east keep a row north of the others.
fn Layout.boat_cell(self, voyage: Voyage, age: Int) -> (Int, Int) {
  crossing = voyage.crossing()
  west = middle_column(crossing, @columns) + 3 * @step_x
  east = middle_column(crossing + 1, @columns) - 3 * @step_x - 1
  at_sea = max(age - sailing_age, 0)
  sailed = (east - west + 1) * at_sea / (app.ticks_per_generation - sailing_age)
  row = @top_row(0) + 3 * @step_y
  if voyage.is_eastward() { (west + sailed, row - 1) } else { (east - sailed, row) }
}

// The color of the ground or the water in half of a cell. An island is an oval with a wavy coast.
fn Layout.terrain(self, column: Int, half_row: Int) -> Color {
  island = column * island_count / @columns
  middle = F64(2 * @top_row(island) + (islands.rows_of_people - 1) * @step_y) + 0.5
  x = F64(column - middle_column(island, @columns)) / (2.8 * F64(@step_x))
  y = (F64(half_row) - middle) / (6.3 * F64(@step_y) + 1.0)
  angle = y.atan2(x)
  coast =
    1.0 + 0.06 * (3.0 * angle + 2.1 * F64(island)).sin() + 0.04 * (5.0 * angle - F64(island)).sin()
  distance = (x * x + y * y).sqrt() / coast
  if distance < 1.0 {
    palette.grass
  } else if distance < 1.17 {
    palette.shallows
  } else {
    palette.deep_water
  }
}

// How one person is shown: standing in a cell, or in a boat that starts at it.
data Figure { cell: (Int, Int), kin: Kinship, voyage: Voyage? }

// Whether a column is between an island's two straits, where a closed sea's barrier is drawn.
spec fn is_on_island(column: Int, island: Int, columns: Int) -> Bool {
  island * columns / island_count < column < (island + 1) * columns / island_count
}

fn Layout.figure(self, exhibit: App, place: Place) -> Figure {
  spec someone = exhibit.world.living.people[place]
  claim (result.kin == :carrier) == someone.genome.has_piece_of(exhibit.chosen)
  claim (result.kin != :unrelated) == someone.ancestors[exhibit.chosen]

  // People stand on the island where they were born. A narrower map is never shown. The 80 is
  // written out on purpose, so that a slip in the view's `min_columns` can't weaken the claim.
  claim if result.voyage is none and @columns >= 80 {
    is_on_island(result.cell.0, island_of(place), @columns)
  }

  // Nobody is put in another's boat, or on a closed sea.
  claim if result.voyage is some(voyage) {
    exhibit.world.living.voyages.has(voyage)
      and voyage.traveler == place
      and could_settle(island_of(place), voyage.to, exhibit.world.seas)
  }

  // The sailor whom a visitor sent is in that boat, however young the generation is.
  claim if exhibit.world.living.sent is some(sent) and sent.traveler == place {
    if exhibit.world.seas[sent.crossing()] and exhibit.highlighted() is none {
      result.voyage == sent
    }
  }

  // During a trace, everyone is at home, where the highlight can reach them.
  claim if exhibit.highlighted() is not none { result.voyage is none }

  voyage = voyage_under_way(exhibit, place)
  cell = if voyage is some(sailing) { @boat_cell(sailing, exhibit.age) } else { @cell_of(place) }
  Figure { cell, kin: Kinship.of(exhibit.world.living.people[place], exhibit.chosen), voyage }
}

pub fn draw(edit frame: Frame, exhibit: App) {
  layout = Layout.of(frame)
  draw_terrain(edit frame, layout)
  for crossing in 0..crossing_count {
    if not exhibit.world.seas[crossing] { draw_barrier(edit frame, layout, crossing) }
  }

  for place in 0..islands.population {
    Figure { cell, kin, voyage } = layout.figure(exhibit, place)
    if voyage is some(sailing) {
      draw_boat(edit frame, cell, sailing, kin)
    } else if exhibit.highlighted() == place {
      draw_highlighted(edit frame, cell, kin)
    } else {
      frame.put(cell.0, cell.1, kin.mark, ink(kin.color, palette.grass))
    }
  }
}

fn voyage_under_way(exhibit: App, place: Place) -> Voyage? {
  if exhibit.highlighted() is not none { return none }
  voyage = try exhibit.world.living.voyages.first_where(planned => planned.traveler == place)
  if exhibit.age < sailing_age and exhibit.world.living.sent != voyage { return none }
  if exhibit.world.seas[voyage.crossing()] { voyage } else { none }
}

// The brackets go in the gaps between people.
fn draw_highlighted(edit frame: Frame, cell: (Int, Int), kin: Kinship) {
  frame.put(cell.0 - 1, cell.1, "[", bold(palette.white, palette.grass))
  frame.append(kin.mark, tui.Style { ..ink(kin.color, palette.grass), reverse: true })
  frame.append("]", bold(palette.white, palette.grass))
}

fn draw_boat(edit frame: Frame, cell: (Int, Int), voyage: Voyage, kin: Kinship) {
  (column, row) = cell
  boat = if voyage.is_eastward() { "{kin.mark}»" } else { "«{kin.mark}" }
  color = if kin == :unrelated { palette.white } else { kin.color }
  frame.put(column, row, boat, bold(color, palette.deep_water))
}

fn draw_barrier(edit frame: Frame, layout: Layout, crossing: Crossing) {
  column = strait_column(crossing, layout.columns)
  for row in 0..layout.rows {
    frame.put(column, row, "╳", bold(palette.red, palette.deep_water))
  }
}

// Draws the row below the map, which names each island and the key for each crossing.
pub fn draw_labels(edit frame: Frame, seas: islands.Seas) {
  frame.put(0, 0, " ".repeat(frame.columns), ink(palette.white, palette.deep_water))
  for island in 0..island_count {
    name = names.island(island)
    column = middle_column(island, frame.columns) - name.size / 2
    frame.put(column, 0, name, bold(palette.white, palette.deep_water))
  }

  for crossing in 0..crossing_count {
    (state, color) = if seas[crossing] { ("open", palette.sky) } else { ("closed", palette.red) }
    column = strait_column(crossing, frame.columns) - state.size / 2 - 1
    frame.put(column, 0, "{crossing + 1}", tui.Style {
      ..bold(color, palette.deep_water),
      reverse: true,
    })

    frame.append(" {state}", ink(color, palette.deep_water))
  }
}

fn draw_terrain(edit frame: Frame, layout: Layout) {
  for row in 0..layout.rows {
    for column in 0..layout.columns {
      (upper, lower) = (layout.terrain(column, 2 * row), layout.terrain(column, 2 * row + 1))
      frame.put(column, row, if upper == lower { " " } else { "▀" }, ink(upper, lower))
    }
  }
}
