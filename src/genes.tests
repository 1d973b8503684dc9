import random
import ./world { World }

test "a founder's child has one whole set, of pieces from either side" (seed: u32) {
  var rng = random.new(seed)
  child = Person.child_of(Person.founder(0), Person.founder(1), edit rng)
  expect child.genome.second.all(piece => piece.founder == 1)
  lights = each(inherited_pieces(child, 1), surviving_pieces([child], 1))
  for at, piece in child.genome.second {
    expect lights.first[at] == (piece.side == :first)
      and lights.second[at] == (piece.side == :second)
  }
}

test "lost pieces never come back" {
  founder = each(10, 60, 110)
  var world = World.new(1), before = surviving_pieces(world.living.people, founder)
  for _ in 0..40 {
    world.advance()
    after = surviving_pieces(world.living.people, founder)
    for at in 0..genome_size {
      expect (before.first[at] or not after.first[at])
        and (before.second[at] or not after.second[at])
    }

    before = after
  }
}
