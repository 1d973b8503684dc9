// Everyone who's alive at one time, and how they pair off and have the next generation.
import random { Rng }
import ./islands { Island, Place, Seas, Voyage, home_of, could_settle, island_of, population }
import ./person { Person, is_child_of }

// Two people, by their places in their own generation.
pub data Couple { one: Place, other: Place }

pub type Generation {
  pub readonly people: List<Person>,
  // The parents of the person in each place. The founders have none.
  pub readonly parents: List<Couple>,
  // Those who will sail before they pair off, if their crossing is open by then.
  pub readonly voyages: List<Voyage>,
  // The one of those voyages that a visitor sent.
  pub readonly sent: Voyage? = none,
}
  claim @people.size == population
  // So few sail that no island is ever left without a couple.
  claim @voyages.size <= 2 * islands.island_count + if @sent is none { 0 } else { 1 }
  // Nobody is in two boats.
  claim islands.has_nobody_twice(@voyages)
  claim if @sent is some(boat) { @voyages.has(boat) }

pub fn Generation.founders(edit rng: Rng) -> Generation {
  claim every place in 0..population {
    every founder in 0..population {
      result.people[place].ancestors[founder] == (founder == place)
    }
  }

  var people = List<Person>()
  for place in 0..population { people.push(Person.founder(place)) }
  Generation { people, parents: [], voyages: islands.plan_voyages(edit rng) }
}

// Adds a visitor's boat, in place of any voyages that clash with it.
pub fn Generation.send(edit self, boat: Voyage) {
  proved require @sent is none
  claim identical(self, Generation { ..old self, voyages: @voyages, sent: some(boat) })

  // Only the sailor's own voyage and one between the same islands, the same way, are given up.
  claim @voyages
    == (old @voyages).filter(planned => {
      planned.traveler != boat.traveler
        and not (island_of(planned.traveler) == island_of(boat.traveler) and planned.to == boat.to)
    }) + [boat]

  @voyages.retain(planned => not planned.clashes_with(boat))
  @voyages.push(boat)
  @sent = boat
}

// Whether these are two different people, and both could have got to this island.
pub spec fn can_meet(couple: Couple, island: Int, seas: Seas) -> Bool {
  couple.one != couple.other
    and could_settle(island_of(couple.one), island, seas)
    and could_settle(island_of(couple.other), island, seas)
}

// Whether these people could all have got to this island, and none is listed twice.
spec fn are_settlers(places: [Place], island: Int, seas: Seas) -> Bool {
  every i in 0..places.size {
    could_settle(island_of(places[i]), island, seas) and every j in 0..i { places[j] != places[i] }
  }
}

// Pairs off at random those who settle on an island. With an odd number, one stays single.
fn Generation.couples_on(self, island: Island, seas: Seas, edit rng: Rng) -> List<Couple> {
  claim every couple in result { can_meet(couple, island, seas) }
  claim not result.is_empty()

  var singles = List<Place>()
  for place in 0..population {
    invariant are_settlers(singles, island, seas) and every single in singles { single < place }

    // Everyone so far who was born on this island has stayed, or else has a voyage.
    invariant singles.size + @voyages.count(voyage => voyage.traveler < place)
      >= min(place - island * islands.island_size, islands.island_size)

    if home_of(place, @voyages, seas) == island { singles.push(place) }
  }

  var couples = List<Couple>()
  while singles.size >= 2 {
    invariant are_settlers(singles, island, seas)

    one = singles.remove(rng.below(singles.size))
    other = singles.remove(rng.below(singles.size))
    couples.push(Couple { one, other })
  }

  couples
}

// Each place on an island goes to a child of any of its couples, so some have many and some none.
fn Generation.choose_parents(self, seas: Seas, edit rng: Rng) -> List<Couple> {
  claim result.size == population
  claim every place in 0..population { can_meet(result[place], island_of(place), seas) }

  var parents = List<Couple>()
  for island in 0..islands.island_count {
    couples = @couples_on(island, seas, edit rng)
    for _ in 0..islands.island_size { parents.push(couples[rng.below(couples.size)]) }
  }

  parents
}

// Whether everyone in `young` is the child of two people in `elders` who crossed no closed sea.
pub spec fn follows(young: Generation, elders: Generation, seas: Seas) -> Bool {
  young.parents.size == population and every place in 0..population {
    couple = young.parents[place]
    can_meet(couple, island_of(place), seas)
      and is_child_of(young.people[place], elders.people[couple.one], elders.people[couple.other])
  }
}

pub fn Generation.next(self, seas: Seas, edit rng: Rng) -> Generation {
  claim follows(result, self, seas)
  claim result.sent is none

  // Genes that nobody carries can't come back.
  claim every founder in 0..population {
    if (every elder in @people { not elder.genome.has_piece_of(founder) }) {
      every child in result.people { not child.genome.has_piece_of(founder) }
    }
  }

  parents = @choose_parents(seas, edit rng)
  var people = List<Person>()
  for couple in parents {
    people.push(Person.child_of(@people[couple.one], @people[couple.other], edit rng))
  }

  Generation { people, parents, voyages: islands.plan_voyages(edit rng) }
}
