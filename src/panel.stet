// Draws the chosen founder's numbers, and what's left of their chromosomes.
import extra/tui { Frame, Style }
import ./genes { GeneRows, Lights }
import ./genome { Founder, chromosomes }
import ./islands { population }
import ./kinship { Kinship }
import ./palette { ink }
import ./world { World }

pub const rows = 5
pub const columns = 53

const value_column = 14
const bar_width = 24

pub fn draw(edit frame: Frame, world: World, founder: Founder) {
  step = frame.rows / rows
  tally = world.families[founder].tally
  draw_bar(edit frame, 0, "Descendants", :descendant, tally.descendants)
  draw_bar(edit frame, step, "Carry genes", :carrier, tally.carriers)

  GeneRows { left, top } = GeneRows.of(world.living.people, founder)
  draw_chromosomes(edit frame, 2 * step, "Genes left", left, ink(palette.pink, palette.slate))
  draw_chromosomes(edit frame, 3 * step, "Top carrier", top, ink(palette.rose, palette.stone))

  adults = world.number * population
  frame.put(0, 4 * step, "» Have sailed", ink(palette.sky))
  frame.put(value_column, 4 * step, share(world.travelers, adults), ink(palette.gray))
}

fn share(travelers: Int, adults: Int) -> Text {
  if travelers == 0 { return "nobody yet" }
  percent = (100.0 * F64(travelers) / F64(adults)).to_fixed(1)
  "{travelers.with_commas()} of {adults.with_commas()} so far ({percent}%)"
}

// The bar is empty only for nobody, and full only for everybody.
fn filled_cells(count: Size) -> Int {
  require count <= population
  claim 0 <= result <= bar_width
  claim (result == 0) == (count == 0) and (result == bar_width) == (count == population)

  if count == 0 { 0 } else { max(count * bar_width / population, 1) }
}

fn draw_bar(edit frame: Frame, row: Int, title: Str, kin: Kinship, count: Size) {
  filled = filled_cells(count)
  frame.put(0, row, "{kin.mark} {title}", ink(kin.color))
  frame.put(value_column, row, "■".repeat(filled), ink(kin.color))
  frame.append("·".repeat(bar_width - filled), ink(palette.gray))
  frame.append("{count} of {population}".pad_start(13), ink(kin.color))
}

table pair_mark(is_first_lit: Bool, is_second_lit: Bool) -> Str {
  true  | true  => "█"
  true  | false => "▀"
  false | true  => "▄"
  false | false => " "
}

// Draws each pair of chromosomes in one row, with one of the pair above the other.
fn draw_chromosomes(edit frame: Frame, row: Int, title: Str, lights: Lights, style: Style) {
  frame.put(2, row, title, ink(palette.gray))
  for gaps, chromosome in chromosomes {
    for at in chromosome.start..chromosome.end {
      mark = pair_mark(lights.first[at], lights.second[at])
      frame.put(value_column + at + gaps, row, mark, style)
    }
  }
}
