import ./islands { all_open }

test "nobody has children with two partners, or on two islands" (seed: u32, seas: Seas) {
  var rng = random.new(seed)
  parents = Generation.founders(edit rng).next(seas, edit rng).parents
  var families = Map<Place, (Couple, Island)>()
  for place, couple in parents {
    family = (couple, island_of(place))
    expect couple.one != couple.other
    for parent in [couple.one, couple.other] {
      expect families.get_or_insert(parent, family) == family
    }
  }
}

test "a parent from another island sailed there over an open sea" (seed: u32, seas: Seas) {
  var rng = random.new(seed)
  founders = Generation.founders(edit rng)
  for place, couple in founders.next(seas, edit rng).parents {
    for parent in [couple.one, couple.other] {
      (from, to) = (island_of(parent), island_of(place))
      if from == to { continue }
      expect founders.voyages.has(Voyage { traveler: parent, to }) and seas[min(from, to)]
    }
  }
}

test "one closed sea keeps two peoples apart, and they mix once it opens" {
  var rng = random.new(1), living = Generation.founders(edit rng)
  first_in_east = 2 * islands.island_size
  for _ in 0..60 { living = living.next([true, false, true, true], edit rng) }
  for place, someone in living.people {
    for founder in 0..population {
      if someone.descends_from(founder) {
        expect (founder < first_in_east) == (place < first_in_east)
      }
    }
  }

  for _ in 0..60 { living = living.next(all_open, edit rng) }
  expect living.people.all(someone => someone.ancestors == living.people[0].ancestors)
}

test "everyone who stays or lands on an island pairs off there, but for an odd one out" (
  seed: u32,
  seas: Seas,
) {
  var rng = random.new(seed), homes = List.filled_by(population, place => place / 24)
  founders = Generation.founders(edit rng)
  for voyage in founders.voyages {
    if seas[min(voyage.traveler / 24, voyage.to)] { homes[voyage.traveler] = voyage.to }
  }

  for island in 0..islands.island_count {
    couples = founders.couples_on(island, seas, edit rng)
    expect couples.size == homes.count(home => home == island) / 2
    expect couples.all(couple => homes[couple.one] == island and homes[couple.other] == island)
  }
}

test "any two on an island are about as likely to pair off" {
  var rng = random.new(1), times = Map<(Int, Int), Int>()
  founders = Generation.founders(edit rng)
  for _ in 0..2300 {
    for couple in founders.couples_on(0, [false; 4], edit rng) {
      times.increment((min(couple.one, couple.other), max(couple.one, couple.other)))
    }
  }

  // Each has 23 possible partners, so a pair is expected 100 times.
  expect times.size == 24 * 23 / 2 and times.all((_, count) => 55 < count < 145)
}

test "each child is born to a random couple, so about one couple in eight has none" {
  var rng = random.new(1), childless = 0
  founders = Generation.founders(edit rng)
  for _ in 0..100 {
    parents = founders.choose_parents([false; 4], edit rng)
    childless += 60 - Set.of(parents.map(couple => couple.one)).size
  }

  // Of 6,000 couples, (11/12)^24 of them is 743.
  expect 650 < childless < 840
}
