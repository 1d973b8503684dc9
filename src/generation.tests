import ./islands { all_open }

test "nobody has children with two partners, or on two islands" (seed: u32, seas: Seas) {
  var rng = random.new(seed)
  parents = Generation.founders(edit rng).next(seas, edit rng).parents
  var families = Map<Place, (Couple, Island)>()
  for place, couple in parents {
    family = (couple, island_of(place))
    expect couple.one != couple.other
    for parent in [couple.one, couple.other] {
      expect families.get_or_insert(parent, family) == family
    }
  }
}

test "a parent from another island sailed there over an open sea" (seed: u32, seas: Seas) {
  var rng = random.new(seed)
  founders = Generation.founders(edit rng)
  for place, couple in founders.next(seas, edit rng).parents {
    for parent in [couple.one, couple.other] {
      (from, to) = (island_of(parent), island_of(place))
      if from == to { continue }
      expect founders.voyages.has(Voyage { traveler: parent, to }) and seas[min(from, to)]
    }
  }
}

test "one closed sea keeps two peoples apart, and they mix once it opens" {
  var rng = random.new(1), living = Generation.founders(edit rng)
  first_in_east = 2 * islands.island_size
  for _ in 0..60 { living = living.next([true, false, true, true], edit rng) }
  for place, someone in living.people {
    for founder in 0..population {
      if someone.descends_from(founder) {
        expect (founder < first_in_east) == (place < first_in_east)
      }
    }
  }

  for _ in 0..60 { living = living.next(all_open, edit rng) }
  expect living.people.all(someone => someone.ancestors == living.people[0].ancestors)
}
