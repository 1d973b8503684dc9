test "a grandchild descends from four founders, with one side of its genes from each parent" (
  seed: u32,
) {
  var rng = random.new(seed)
  one = Person.child_of(Person.founder(0), Person.founder(1), edit rng)
  other = Person.child_of(Person.founder(2), Person.founder(3), edit rng)
  grandchild = Person.child_of(one, other, edit rng)
  for founder in 0..population { expect grandchild.descends_from(founder) == (founder < 4) }
  expect grandchild.genome.first.all(piece => piece.founder is 0 | 1)
  expect grandchild.genome.second.all(piece => piece.founder is 2 | 3)
}

test "a long line of only children keeps the ancestor and loses the genes" {
  var rng = random.new(1), heir = Person.founder(0)
  for spouse in 1..30 {
    heir = Person.child_of(heir, Person.founder(spouse), edit rng)
  }

  expect heir.descends_from(0) and not heir.carries(0)
  expect heir.carries(29)
}
