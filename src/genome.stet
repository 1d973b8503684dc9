// Chromosomes, and how a parent's two sets are shuffled into the one that a child gets.
import random { Rng }
import ./islands { Place }

// A founder is known by their place in the first generation.
pub type Founder = Place

// The positions from `start` up to `end` in a set of chromosomes that are laid end to end.
pub data Chromosome { start: Size, end: Size } where start + 2 <= end <= genome_size

// The genome is tiny, so that a founder's genes can vanish while a visitor watches.
pub const genome_size = 36

pub const chromosomes = [
  Chromosome { start: 0, end: 21 },
  Chromosome { start: 21, end: genome_size },
]

pub type Side = first | second

// A piece remembers which founder it began in, and in which of their two sets.
pub data Piece { founder: Founder, side: Side }

// One set of chromosomes.
pub type Strand = [Piece; genome_size]

// A person's two sets, one from each parent.
pub data Genome { first: Strand, second: Strand }

pub fn Genome.of_founder(founder: Founder) -> Genome {
  claim every piece in result.first { piece.founder == founder and piece.side == :first }
  claim every piece in result.second { piece.founder == founder and piece.side == :second }

  Genome {
    first: [Piece { founder, side: :first }; genome_size],
    second: [Piece { founder, side: :second }; genome_size],
  }
}

// Whether each piece of the strand is one that the parent has at the same position.
pub spec fn comes_from(strand: Strand, parent: Genome) -> Bool {
  every at in 0..genome_size {
    strand[at] == parent.first[at] or strand[at] == parent.second[at]
  }
}

// Makes the set that a child gets. Each chromosome starts from either of the parent's two, and half
// of the time it switches to the other partway along, as it does after one real crossover.
pub fn Genome.shuffled(self, edit rng: Rng) -> Strand {
  claim comes_from(result, self)

  var strand = @first
  for chromosome in chromosomes {
    cut = if rng.chance(0.5) {
      rng.between(chromosome.start + 1, chromosome.end - 1)
    } else {
      chromosome.end
    }

    (start, end) = if rng.chance(0.5) { (chromosome.start, cut) } else { (cut, chromosome.end) }
    for at in start..end { strand[at] = @second[at] }
  }

  strand
}

// Whether one set of chromosomes has any of the founder's pieces.
pub fn is_in_strand(founder: Founder, strand: Strand) -> Bool {
  strand.any(piece => piece.founder == founder)
}

pub fn Genome.has_piece_of(self, founder: Founder) -> Bool {
  claim result == any at in 0..genome_size {
    @first[at].founder == founder or @second[at].founder == founder
  }

  is_in_strand(founder, @first) or is_in_strand(founder, @second)
}
