fn switches(strand: Strand, chromosome: Chromosome) -> Int {
  var count = 0
  for at in chromosome.start + 1..chromosome.end {
    if strand[at] != strand[at - 1] { count += 1 }
  }

  count
}

fn many_strands() -> List<Strand> {
  var rng = random.new(1)
  List.filled_by(2000, _ => Genome.of_founder(7).shuffled(edit rng))
}

test "the chromosomes cover the genome without a gap" {
  var end = 0
  for chromosome in chromosomes {
    expect chromosome.start == end
    end = chromosome.end
  }

  expect end == genome_size
}

test "a founder has only their own genes" (founder: Founder, other: Founder) {
  expect Genome.of_founder(founder).has_piece_of(other) == (founder == other)
}

test "one piece on either side is enough to carry a founder" {
  var genome = Genome.of_founder(1)
  genome.first[0] = Piece { founder: 2, side: :second }
  genome.second[genome_size - 1] = Piece { founder: 3, side: :first }
  expect genome.has_piece_of(2) and genome.has_piece_of(3) and not genome.has_piece_of(4)
}

test "each position comes from either side equally often" {
  strands = many_strands()
  for at in 0..genome_size {
    expect 900 < strands.count(strand => strand[at].side == :first) < 1100
  }
}

test "half of the chromosomes cross over, and none does twice" {
  strands = many_strands()
  for chromosome in chromosomes {
    expect 900 < strands.count(strand => switches(strand, chromosome) == 1) < 1100
    expect strands.all(strand => switches(strand, chromosome) <= 1)
  }
}

test "chromosomes are dealt independently" {
  boundary = chromosomes[1].start
  expect 900 < many_strands().count(strand => strand[boundary - 1] == strand[boundary]) < 1100
}

test "a crossover can come between any two pieces" {
  strands = many_strands()
  for at in 1..genome_size {
    expect strands.count(strand => strand[at] != strand[at - 1]) > 20
  }
}
