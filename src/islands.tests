test "a traveler moves only if their own crossing is open" {
  voyages = [Voyage { traveler: 30, to: 0 }, Voyage { traveler: 47, to: 2 }]
  expect home_of(30, voyages, [true, false, false, false]) == 0
  expect home_of(30, voyages, [false, true, true, true]) == 1
  expect home_of(47, voyages, [false, true, false, false]) == 2
  expect home_of(47, voyages, [true, false, true, true]) == 1
  expect home_of(31, voyages, all_open) == 1
}

test "nobody sails twice, and at most two leave an island" (seed: u32) {
  var rng = random.new(seed)
  voyages = plan_voyages(edit rng)
  for voyage in voyages {
    expect voyages.count(other => other.traveler == voyage.traveler) == 1
    expect voyages.count(other => island_of(other.traveler) == island_of(voyage.traveler)) <= 2
  }
}

test "each crossing carries about one person in a generation" {
  var rng = random.new(1), travelers = [0; crossing_count]
  for _ in 0..1000 {
    for voyage in plan_voyages(edit rng) { travelers[voyage.crossing()] += 1 }
  }

  expect travelers.all(count => 900 < count < 1100)
}

test "anybody may be the one who sails" {
  var rng = random.new(1), travelers = Set<Place>()
  for _ in 0..1000 {
    travelers.extend(plan_voyages(edit rng).map(voyage => voyage.traveler))
  }

  expect travelers.size == population
}
