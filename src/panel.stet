// The chosen founder's numbers, and what's left of their chromosomes.
import extra/tui { Frame, Style }
import ./genome { Founder, Piece, chromosomes, genome_size }
import ./islands { population }
import ./palette { Kinship, ink }
import ./person { Person }
import ./world { World }

pub const rows = 5
pub const columns = 53

const value_column = 14
const bar_width = 24

// Which pieces of the founder's own two sets to light up, wherever their carriers keep them.
data Lights {
  first: [Bool; genome_size] = [false; genome_size],
  second: [Bool; genome_size] = [false; genome_size],
}

spec fn has_piece(someone: Person, at: Int, piece: Piece) -> Bool {
  0 <= at < genome_size
    and (someone.genome.first[at] == piece or someone.genome.second[at] == piece)
}

// Whether the lights at a position are on for just those of the founder's two pieces that are left.
spec fn shows_survivors(lights: Lights, at: Int, founder: Founder, people: [Person]) -> Bool {
  0 <= at < genome_size
    and lights.first[at]
      == (any someone in people { has_piece(someone, at, Piece { founder, side: :first }) })
    and lights.second[at]
      == (any someone in people { has_piece(someone, at, Piece { founder, side: :second }) })
}

// The pieces of the founder's own chromosomes that anybody still has.
fn surviving_pieces(people: [Person], founder: Founder) -> Lights {
  claim every at in 0..genome_size { shows_survivors(result, at, founder, people) }

  var lights = Lights {}
  for seen, someone in people {
    invariant every at in 0..genome_size { shows_survivors(lights, at, founder, people[..seen]) }

    for at in 0..genome_size {
      invariant every done in 0..at { shows_survivors(lights, done, founder, people[..seen + 1]) }

      for piece in [someone.genome.first[at], someone.genome.second[at]] {
        if piece.founder != founder { continue }
        match piece.side {
          :first => lights.first[at] = true
          :second => lights.second[at] = true
        }
      }
    }
  }

  lights
}

spec fn shows_inheritance(lights: Lights, someone: Person, founder: Founder) -> Bool {
  every at in 0..genome_size {
    lights.first[at] == has_piece(someone, at, Piece { founder, side: :first })
      and lights.second[at] == has_piece(someone, at, Piece { founder, side: :second })
  }
}

// The pieces of the founder's own chromosomes that one person has, once or twice.
fn inherited_pieces(someone: Person, founder: Founder) -> Lights {
  claim shows_inheritance(result, someone, founder)
  claim result.count() == pieces_from(founder, someone)

  surviving_pieces([someone], founder)
}

fn Lights.count(self) -> Int {
  @first.count(is_lit => is_lit) + @second.count(is_lit => is_lit)
}

spec fn pieces_from(founder: Founder, someone: Person) -> Int {
  positions = range_list(0, genome_size)
  positions.count(at => has_piece(someone, at, Piece { founder, side: :first }))
    + positions.count(at => has_piece(someone, at, Piece { founder, side: :second }))
}

// The place of the person who has the most of the founder's pieces, counting each once.
fn top_carrier(people: [Person], founder: Founder) -> Size {
  claim result < people.size
  claim every someone in people {
    pieces_from(founder, someone) <= pieces_from(founder, people[result])
  }

  people.find_max_by(someone => inherited_pieces(someone, founder).count())
    else panic("somebody is always alive")
}

// The two rows of chromosomes, "Genes left" and "Top carrier".
type GeneRows { left: Lights, top: Lights }
  // The top carrier never seems to have a piece that everybody has lost.
  claim every at in 0..genome_size {
    (@left.first[at] or not @top.first[at]) and (@left.second[at] or not @top.second[at])
  }

fn GeneRows.of(people: [Person], founder: Founder) -> GeneRows {
  claim every at in 0..genome_size { shows_survivors(result.left, at, founder, people) }
  claim any someone in people { shows_inheritance(result.top, someone, founder) }
  claim every someone in people { pieces_from(founder, someone) <= result.top.count() }

  GeneRows {
    left: surviving_pieces(people, founder),
    top: inherited_pieces(people[top_carrier(people, founder)], founder),
  }
}

pub fn draw(edit frame: Frame, world: World, founder: Founder) {
  step = frame.rows / rows
  tally = world.lines[founder].tally
  draw_bar(edit frame, 0, "Descendants", :descendant, tally.descendants)
  draw_bar(edit frame, step, "Carry genes", :carrier, tally.carriers)

  GeneRows { left, top } = GeneRows.of(world.living.people, founder)
  draw_chromosomes(edit frame, 2 * step, "Genes left", left, ink(palette.pink, palette.slate))
  draw_chromosomes(edit frame, 3 * step, "Top carrier", top, ink(palette.rose, palette.stone))

  adults = world.number * population
  frame.put(0, 4 * step, "» Have sailed", ink(palette.sky))
  frame.put(value_column, 4 * step, share(world.travelers, adults), ink(palette.gray))
}

fn share(travelers: Int, adults: Int) -> Text {
  if travelers == 0 { return "nobody yet" }
  percent = (100.0 * F64(travelers) / F64(adults)).to_fixed(1)
  "{travelers.with_commas()} of {adults.with_commas()} so far ({percent}%)"
}

// The bar is empty only for nobody, and full only for everybody.
fn filled_cells(count: Size) -> Int {
  require count <= population
  claim 0 <= result <= bar_width
  claim (result == 0) == (count == 0) and (result == bar_width) == (count == population)

  if count == 0 { 0 } else { max(count * bar_width / population, 1) }
}

fn draw_bar(edit frame: Frame, row: Int, title: Str, kin: Kinship, count: Size) {
  filled = filled_cells(count)
  frame.put(0, row, "{kin.mark} {title}", ink(kin.color))
  frame.put(value_column, row, "■".repeat(filled), ink(kin.color))
  frame.append("·".repeat(bar_width - filled), ink(palette.gray))
  frame.append("{count} of {population}".pad_start(13), ink(kin.color))
}

table pair_mark(is_first_lit: Bool, is_second_lit: Bool) -> Str {
  true  | true  => "█"
  true  | false => "▀"
  false | true  => "▄"
  false | false => " "
}

// Draws each pair of chromosomes in one row, with one of the pair above the other.
fn draw_chromosomes(edit frame: Frame, row: Int, title: Str, lights: Lights, style: Style) {
  frame.put(2, row, title, ink(palette.gray))
  for gaps, chromosome in chromosomes {
    for at in chromosome.start..chromosome.end {
      mark = pair_mark(lights.first[at], lights.second[at])
      frame.put(value_column + at + gaps, row, mark, style)
    }
  }
}
