import ./generation { Couple }
import ./family { Fate, Tally }

// A plain model of descent, which knows only who each person's parents were. `family_tree` has the
// parents of each generation in turn. It returns whether the person in each place is a descendant.
fn descendants_by_family_tree(founder: Int, family_tree: [List<Couple>]) -> List<Bool> {
  var is_descendant = List.filled_by(population, place => place == founder)
  for parents in family_tree {
    is_descendant = parents.map(couple => is_descendant[couple.one] or is_descendant[couple.other])
  }

  is_descendant
}

// In each step a crossing may be opened or closed, and then a generation passes.
test "a family's numbers and dates agree with the family tree" (
  seed: u64,
  founder: islands.Place,
  steps: [Crossing?; 32],
) {
  var world = World.new(seed), family_tree = List<List<Couple>>()
  var fate: Fate = :spreading, since = 0, genes_lost_in: Int? = none
  for step in steps {
    if step is some(crossing) { world.toggle(crossing) }
    world.advance()
    family_tree.push(world.living.parents)
    is_descendant = descendants_by_family_tree(founder, family_tree)

    var carriers = 0
    for place, someone in world.living.people {
      expect someone.descends_from(founder) == is_descendant[place]
      if [someone.genome.first, someone.genome.second].any(strand => {
        strand.any(piece => piece.founder == founder)
      }) {
        expect is_descendant[place]
        carriers += 1
      }
    }

    if fate == :spreading and not is_descendant.has(true) { (fate, since) = (:ended, world.number) }
    if fate == :spreading and not is_descendant.has(false) {
      (fate, since) = (:universal, world.number)
    }

    if carriers == 0 and genes_lost_in is none { genes_lost_in = world.number }
    found = world.families[founder]
    expect found.tally == Tally { descendants: is_descendant.count(is_one => is_one), carriers }
    expect found.fate == fate and found.since == since and found.genes_lost_in == genes_lost_in
  }
}

test "with every sea closed, nobody travels or becomes everybody's ancestor" {
  var world = World.new(1)
  for crossing in 0..islands.crossing_count { world.toggle(crossing) }
  for _ in 0..100 { world.advance() }
  expect world.travelers == 0 and world.families.all(found => found.fate != :universal)
}

test "a universal ancestor comes within 30 generations, and many are ghosts by 60" {
  var world = World.new(u64(each(0..10)))
  for _ in 0..30 { world.advance() }
  expect world.families.any(found => found.fate == :universal)

  for _ in 0..30 { world.advance() }
  expect world.families.all(found => found.fate != :spreading)
  expect 80 <= world.families.count(found => found.fate == :universal) <= 112
  expect 15 <= world.families.count(found => found.is_ghost()) <= 60
}

test "a family remembers only its latest tallies" {
  var world = World.new(1), tallies: List<Tally> = [world.families[60].tally]
  for _ in 0..family.max_history + 10 {
    world.advance()
    tallies.push(world.families[60].tally)
    expect world.families[60].history == tallies.last_items(family.max_history)
  }
}

test "the pedigree has each generation as it lived, until the history is too long to trace" {
  var world = World.new(1), parents: List<List<Couple>> = [[]]
  for _ in 0..200 {
    world.advance()
    parents.push(world.living.parents)
  }

  kept = (copy world.pedigree) else panic("it was dropped too soon")
  expect kept.generations.map(past => past.parents) == parents
  for _ in 0..2 {
    world.advance()
    expect world.pedigree is none
  }
}

// A plain model of who's going where after b. `is_descendant` has an item for each place.
fn voyages_after_b(planned: [Voyage], is_descendant: [Bool], seas: Seas) -> List<Voyage> {
  family = List.filled_by(120, place => place).filter(place => is_descendant[place])
  for west in 0..4 {
    on_shores = family.filter(place => west <= place / 24 <= west + 1)
    if not seas[west] or Set.of(on_shores.map(place => place / 24)).size != 1 { continue }
    sailor = on_shores.min_by(place => (islands.spot_of(place).1, place)) else panic("nobody")
    to = if sailor / 24 == west { west + 1 } else { west }
    others = planned
      .filter(one => one.traveler != sailor)
      .filter(one => (one.traveler / 24, one.to) != (sailor / 24, to))
    return others + [Voyage { traveler: sailor, to }]
  }

  copy planned
}

// In each step a crossing may be opened or closed, a boat is sent, and a generation passes.
test "a boat is sent as the model says, and its sailor settles and is counted once" (
  seed: u64,
  steps: [(Crossing?, Founder); 12],
) {
  var world = World.new(seed), family_tree = List<List<Couple>>()
  for (toggled, founder) in steps {
    if toggled is some(crossing) { world.toggle(crossing) }
    is_descendant = descendants_by_family_tree(founder, family_tree)
    expected = voyages_after_b(world.living.voyages, is_descendant, world.seas)
    world.send_boat(founder)
    expect world.living.voyages == expected

    var homes = List.filled_by(120, place => place / 24), travelers = world.travelers
    for voyage in expected {
      if not world.seas[min(voyage.traveler / 24, voyage.to)] { continue }
      homes[voyage.traveler] = voyage.to
      travelers += 1
    }

    world.advance()
    family_tree.push(world.living.parents)
    expect world.travelers == travelers
    for place, couple in world.living.parents {
      expect homes[couple.one] == place / 24 and homes[couple.other] == place / 24
    }
  }
}

test "a generation has one boat, whichever founder the next is for" {
  var world = World.new(1)
  world.send_boat(60)
  voyages = copy world.living.voyages
  world.send_boat(each(60, 0, 119))
  expect world.living.voyages == voyages and voyages.has(Voyage { traveler: 60, to: 1 })
  world.advance()
  expect world.living.sent is none
}

test "sending a boat draws nothing from the seed" {
  var world = World.new(1), untouched = World.new(1)
  world.send_boat(60)
  expect world.living.sent is not none and world.rng.next() == untouched.rng.next()
}

test "a boat can be sent when the history is too long to trace" {
  var world = World.new(1)
  world.toggle(0)
  for _ in 0..201 { world.advance() }
  world.toggle(0)
  founder = world.living.people[0].ancestors.find(true) else panic("no ancestors")
  world.send_boat(founder)
  expect world.living.sent == Voyage { traveler: 4, to: 1 } and world.pedigree is none
}
