import ./islands { all_open, population }

// People of whom just those in these places descend from founder 0.
fn family_at(places: [Int]) -> List<Person> {
  List.filled_by(population, place => Person.founder(if places.has(place) { 0 } else { 1 }))
}

// A family with somebody in the first place of each of these islands.
fn family_on(homes: [Int]) -> List<Person> { family_at(homes.map(island => 24 * island)) }

expect choose(family_on([0]), 0, all_open) == Voyage { traveler: 0, to: 1 }
expect choose(family_on([3]), 0, all_open) == Voyage { traveler: 72, to: 2 }
expect choose(family_on([0, 1, 3]), 0, all_open) == Voyage { traveler: 24, to: 2 }

test "nobody is sent from a family that has ended, or one that's on every island" {
  expect choose(family_on([]), 0, all_open) is none
  expect choose(family_on([0, 1, 2, 3, 4]), 0, all_open) is none
}

test "a closed crossing is passed over" {
  expect choose(family_on([3]), 0, [true, true, false, true]) == Voyage { traveler: 72, to: 4 }
  expect choose(family_on([3]), 0, [true, true, false, false]) is none
  expect choose(family_on([0, 2]), 0, [false, true, true, true]) == Voyage { traveler: 48, to: 1 }
}

// Aru's places in rows of 3, 4, 5, 5, 4 and 3, from the top left. They're numbered by column.
const page = [4, 10, 16, 2, 8, 14, 20, 0, 5, 11, 17, 22, 1, 6, 12, 18, 23, 3, 9, 15, 21, 7, 13, 19]

test "the sailor is the first descendant as one reads a page" {
  (island, first) = (each(0..5), each(0..24))
  places = page[first..].map(nth => 24 * island + nth)
  expect choose(family_at(places), 0, all_open)?.traveler == places[0]
}
