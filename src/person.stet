// What a person inherits: all of their parents' ancestors, but only half of their genes.
import random { Rng }
import ./genome { Founder, Genome, comes_from }
import ./islands { population }

// `ancestors` says which founders the person descends from. A founder counts as their own.
pub type Person { pub readonly ancestors: [Bool; population], pub readonly genome: Genome }
  // Nobody carries a founder's genes without being a descendant.
  claim every piece in @genome.first { @ancestors[piece.founder] }
  claim every piece in @genome.second { @ancestors[piece.founder] }

pub fn Person.founder(founder: Founder) -> Person {
  claim every other in 0..population { result.ancestors[other] == (other == founder) }

  var ancestors = [false; population]
  ancestors[founder] = true
  Person { ancestors, genome: Genome.of_founder(founder) }
}

// A child has one set of chromosomes from each parent, and the ancestors of both.
pub spec fn is_child_of(child: Person, one: Person, other: Person) -> Bool {
  comes_from(child.genome.first, one.genome)
    and comes_from(child.genome.second, other.genome)
    and every founder in 0..population {
      child.ancestors[founder] == (one.ancestors[founder] or other.ancestors[founder])
    }
}

pub fn Person.child_of(one: Person, other: Person, edit rng: Rng) -> Person {
  claim is_child_of(result, one, other)

  var ancestors = one.ancestors
  for founder in 0..population {
    if other.ancestors[founder] { ancestors[founder] = true }
  }

  genome = Genome { first: one.genome.shuffled(edit rng), second: other.genome.shuffled(edit rng) }
  Person { ancestors, genome }
}

pub fn Person.descends_from(self, founder: Founder) -> Bool { @ancestors[founder] }

pub fn Person.carries(self, founder: Founder) -> Bool {
  claim result == @genome.has_piece_of(founder)
  claim if result { @ancestors[founder] }

  @genome.has_piece_of(founder)
}
