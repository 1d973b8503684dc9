// Draws a line of descent from left to right, with a lane for each island, and says what it shows.
import extra/tui { Frame, Run }
import ./descent { Member }
import ./genome { Founder }
import ./islands { island_count, island_of }
import ./kinship { Kinship }
import ./names
import ./palette { bold, ink }
import ./route { Route, Stop }

// The founder's column, which leaves room for the longest names of an island and of a founder.
const first_column = 15

// With this many rows, the lanes have a blank row above and below them.
const roomy_rows = 15

pub fn draw(edit frame: Frame, line: [Member], founder: Founder) {
  margin = if frame.rows >= roomy_rows { 1 } else { 0 }
  axis_row = margin + island_count
  legend_row = axis_row + margin + 1
  boats_row = legend_row + 2

  // The last person's column begins a number of up to three digits.
  shown = Route.of(line, route.Room {
    last_column: frame.columns - first_column - 3,
    rows: frame.rows - boats_row,
    columns: frame.columns - 2,
  })

  for island in 0..island_count {
    frame.put(1, margin + island, names.island(island), ink(palette.gray))
  }

  name = names.founder(founder)
  frame.put(first_column - name.size - 1, margin + island_of(founder), name, bold(palette.white))
  draw_people(edit frame, margin, line, shown.stops)
  draw_generations(edit frame, axis_row, line, shown.stops)
  draw_legend(edit frame, legend_row, shown.stops.any(stop => stop.link == :shortened))
  frame.put(1, legend_row + 1, fate_of_genes(line, name), bold(palette.pink))
  for row, words in shown.boats { frame.put(1, boats_row + row, words, ink(palette.sky)) }
}

fn draw_people(edit frame: Frame, top: Int, line: [Member], stops: [Stop]) {
  for nth, stop in stops {
    member = line[stop.number]
    kin: Kinship = if member.is_carrier { :carrier } else { :descendant }
    (column, row) = (first_column + stop.column, top + member.birthplace())
    if stop.link is some(link) {
      frame.put(column, row, kin.mark, ink(kin.color))
      draw_link(edit frame, link, top, top + line[stops[nth + 1].number].birthplace())
    } else {
      frame.put(column - 1, row, "[", bold(palette.white))
      frame.append(kin.mark, ink(kin.color))
      frame.append("]", bold(palette.white))
    }
  }
}

// Goes on from the person who was just drawn, to the next one's row.
fn draw_link(edit frame: Frame, link: route.Link, top: Int, next_row: Int) {
  (column, row) = frame.write_position()
  match link {
    :child => frame.append("─", ink(palette.gray))
    :boat => {
      frame.append(if next_row > row { "─»╮" } else { "─»╯" }, bold(palette.sky))
      frame.put(column + 2, next_row, if next_row > row { "╰" } else { "╭" }, bold(palette.sky))
    }
    :shortened => frame.append("···", bold(palette.white))
    :left_out => {
      frame.append("──", ink(palette.gray))
      for lane in 0..island_count { frame.put(column + 2, top + lane, "┆", bold(palette.sky)) }
      frame.put(column + 3, next_row, "──", ink(palette.gray))
    }
  }
}

// Numbers the two ends of the line, and those who sailed.
fn draw_generations(edit frame: Frame, row: Int, line: [Member], stops: [Stop]) {
  frame.put(1, row, "Generation", ink(palette.gray))
  for stop in stops {
    if stop.link == :boat {
      frame.put(first_column + stop.column, row, "{stop.number}", bold(palette.sky))
    } else if stop.number == 0 or stop.number == line.size - 1 {
      frame.put(first_column + stop.column, row, "{stop.number}", ink(palette.gray))
    }
  }
}

fn draw_legend(edit frame: Frame, row: Int, is_shortened: Bool) {
  frame.put(1, row, "{Kinship.carrier.mark} carries the genes", ink(Kinship.carrier.color))
  frame.append("  {Kinship.descendant.mark} doesn't", ink(Kinship.descendant.color))
  frame.append("  ─ parent of", ink(palette.gray))
  frame.append("  » boat", ink(palette.sky))
  if is_shortened { frame.append("  ··· shortened to fit", ink(palette.white)) }
}

fn fate_of_genes(line: [Member], name: Str) -> Text {
  last = line.find_last_where(member => member.is_carrier) else panic("the founder is a carrier")
  if last == line.size - 1 {
    "{name}'s genes came all the way."
  } else {
    "The last carrier of {name}'s genes on this line was in generation {last}."
  }
}
