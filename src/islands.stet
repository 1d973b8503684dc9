// The chain of islands, the places that people have on them, and who sails between them.
import random { Rng }

pub const island_count = 5
pub const island_size = 24
pub const population = island_count * island_size
pub const crossing_count = island_count - 1

// Islands are numbered from west to east.
pub type Island = Int where 0 <= it < island_count

// Crossing n is the sea between islands n and n + 1.
pub type Crossing = Int where 0 <= it < crossing_count

// Every generation has one person in each place. The first island has the first places, and so on.
pub type Place = Int where 0 <= it < population

// Whether each crossing is open.
pub type Seas = [Bool; crossing_count]

pub const all_open: Seas = [true; crossing_count]

// How often, in generations, somebody wants to sail from an island to a given neighbor.
const generations_per_voyage = 2

pub fn island_of(place: Place) -> Island {
  claim result * island_size <= place < (result + 1) * island_size

  place / island_size
}

const people_in_row = [3, 4, 5, 5, 4, 3]
pub const rows_of_people = people_in_row.size

type HalfSteps = Int where -4 <= it <= 4

// Where the places are on an island, from west to east: half steps from its middle, and a row.
const spots = spots_in_rows().sorted()

fn spots_in_rows() -> List<(HalfSteps, Int)> {
  var found = List<(HalfSteps, Int)>()
  for row, count in people_in_row {
    for nth in 0..count { found.push((2 * nth - (count - 1), row)) }
  }

  found
}

pub fn spot_of(place: Place) -> (Int, Int) { spots[place % island_size] }

// The first island's places as one reads a page. Every frame needs them, so they're sorted once.
const page_order =
  List.filled_by(island_size, nth => nth).sorted_by(nth => (spots[nth].1, spots[nth].0))

// The places on an island as one reads a page.
pub fn reading_order(island: Island) -> List<Place> {
  claim every place in result { island_of(place) == island }
  claim every place in 0..population {
    if island_of(place) == island { result.has(place) }
  }

  page_order.map(nth => island * island_size + nth)
}

// A person's wish to move to the next island, which they get if the crossing is open.
pub data Voyage { traveler: Place, to: Island } where (to - island_of(traveler)).abs() == 1

pub fn Voyage.crossing(self) -> Crossing { min(island_of(@traveler), @to) }

pub fn Voyage.is_eastward(self) -> Bool { @to > island_of(@traveler) }

// Whether two voyages have the same traveler, or go the same way over the same crossing.
pub fn Voyage.clashes_with(self, other: Voyage) -> Bool {
  @traveler == other.traveler or (@crossing() == other.crossing() and @to == other.to)
}

pub spec fn has_nobody_twice(voyages: [Voyage]) -> Bool {
  every i in 0..voyages.size {
    every j in 0..i { voyages[j].traveler != voyages[i].traveler }
  }
}

// Picks those of a generation who want to sail: at most one from each island in each direction.
pub fn plan_voyages(edit rng: Rng) -> List<Voyage> {
  claim result.size <= 2 * island_count
  claim has_nobody_twice(result)

  var voyages = List<Voyage>()
  for island in 0..island_count {
    invariant voyages.size <= 2 * island

    for to in [island - 1, island + 1] {
      if not (0 <= to < island_count) or rng.below(generations_per_voyage) != 0 { continue }
      traveler = island * island_size + rng.below(island_size)
      if voyages.all(voyage => voyage.traveler != traveler) {
        voyages.push(Voyage { traveler, to })
      }
    }
  }

  voyages
}

// Whether somebody who was born on one island could be living on another.
pub spec fn could_settle(from: Int, to: Int, seas: Seas) -> Bool {
  to == from
    or (0 <= from < crossing_count and to == from + 1 and seas[from])
    or (0 <= to < crossing_count and to == from - 1 and seas[to])
}

// The island where the person who was born in this place settles down.
pub fn home_of(place: Place, voyages: [Voyage], seas: Seas) -> Island {
  claim could_settle(island_of(place), result, seas)
  claim result == island_of(place) or any voyage in voyages { voyage.traveler == place }

  match voyages.first_where(voyage => voyage.traveler == place) {
    some(voyage) if seas[voyage.crossing()] => voyage.to
    else => island_of(place)
  }
}
