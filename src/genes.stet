// Which of a founder's pieces are left among the living, and in the person who has the most.
import ./genome { Founder, Piece, genome_size }
import ./person { Person }

// Which pieces of the founder's own two sets to light up, wherever their carriers keep them.
pub data Lights {
  first: [Bool; genome_size] = [false; genome_size],
  second: [Bool; genome_size] = [false; genome_size],
}

fn Lights.count(self) -> Int {
  @first.count(is_lit => is_lit) + @second.count(is_lit => is_lit)
}

spec fn has_piece(someone: Person, at: Int, piece: Piece) -> Bool {
  0 <= at < genome_size
    and (someone.genome.first[at] == piece or someone.genome.second[at] == piece)
}

// Whether the lights at a position are on for just those of the founder's two pieces that are left.
spec fn shows_survivors(lights: Lights, at: Int, founder: Founder, people: [Person]) -> Bool {
  0 <= at < genome_size
    and lights.first[at]
      == (any someone in people { has_piece(someone, at, Piece { founder, side: :first }) })
    and lights.second[at]
      == (any someone in people { has_piece(someone, at, Piece { founder, side: :second }) })
}

spec fn shows_inheritance(lights: Lights, someone: Person, founder: Founder) -> Bool {
  every at in 0..genome_size {
    lights.first[at] == has_piece(someone, at, Piece { founder, side: :first })
      and lights.second[at] == has_piece(someone, at, Piece { founder, side: :second })
  }
}

spec fn pieces_from(founder: Founder, someone: Person) -> Int {
  positions = range_list(0, genome_size)
  positions.count(at => has_piece(someone, at, Piece { founder, side: :first }))
    + positions.count(at => has_piece(someone, at, Piece { founder, side: :second }))
}

// Whether the lights at a position are those that were on before, and those of this person.
spec fn shows_addition(
  lights: Lights,
  before: Lights,
  at: Int,
  someone: Person,
  founder: Founder,
) -> Bool {
  0 <= at < genome_size
    and lights.first[at]
      == (before.first[at] or has_piece(someone, at, Piece { founder, side: :first }))
    and lights.second[at]
      == (before.second[at] or has_piece(someone, at, Piece { founder, side: :second }))
}

// Also lights the founder's pieces that this person has, once or twice.
fn Lights.add(edit self, someone: Person, founder: Founder) {
  claim every at in 0..genome_size { shows_addition(self, old self, at, someone, founder) }

  for at in 0..genome_size {
    invariant every done in 0..at { shows_addition(self, old self, done, someone, founder) }

    for piece in [someone.genome.first[at], someone.genome.second[at]] {
      if piece.founder != founder { continue }
      match piece.side {
        :first => @first[at] = true
        :second => @second[at] = true
      }
    }
  }
}

// The pieces of the founder's own chromosomes that one person has.
fn inherited_pieces(someone: Person, founder: Founder) -> Lights {
  claim shows_inheritance(result, someone, founder)
  claim result.count() == pieces_from(founder, someone)

  var lights = Lights {}
  lights.add(someone, founder)
  lights
}

// The pieces of the founder's own chromosomes that anybody still has.
fn surviving_pieces(people: [Person], founder: Founder) -> Lights {
  claim every at in 0..genome_size { shows_survivors(result, at, founder, people) }

  var lights = Lights {}
  for someone in people { lights.add(someone, founder) }

  lights
}

// The place of the person who has the most of the founder's pieces, counting each once.
fn top_carrier(people: [Person], founder: Founder) -> Size {
  claim result < people.size
  claim every someone in people {
    pieces_from(founder, someone) <= pieces_from(founder, people[result])
  }

  people.find_max_by(someone => inherited_pieces(someone, founder).count())
    else panic("somebody is always alive")
}

// The two rows of chromosomes, "Genes left" and "Top carrier".
pub type GeneRows { pub readonly left: Lights, pub readonly top: Lights }
  // The top carrier never seems to have a piece that everybody has lost.
  claim every at in 0..genome_size {
    (@left.first[at] or not @top.first[at]) and (@left.second[at] or not @top.second[at])
  }

pub fn GeneRows.of(people: [Person], founder: Founder) -> GeneRows {
  claim every at in 0..genome_size { shows_survivors(result.left, at, founder, people) }
  claim any someone in people { shows_inheritance(result.top, someone, founder) }
  claim every someone in people { pieces_from(founder, someone) <= result.top.count() }

  GeneRows {
    left: surviving_pieces(people, founder),
    top: inherited_pieces(people[top_carrier(people, founder)], founder),
  }
}
