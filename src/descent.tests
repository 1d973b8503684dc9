import ./islands { Crossing }
import ./world { World }

// In each step a crossing may be opened or closed, and then a generation passes.
fn pedigree_after(seed: u64, steps: [Crossing?]) -> Pedigree {
  var world = World.new(seed)
  for step in steps {
    if step is some(crossing) { world.toggle(crossing) }
    world.advance()
  }

  (copy world.pedigree) else panic("the history is too long")
}

// The parents who may come before somebody on a line: for a carrier, only those who gave them
// some of the founder's pieces.
fn allowed_parents(young: Generation, place: Int, founder: Int) -> List<Int> {
  (couple, genome) = (young.parents[place], young.people[place].genome)
  var givers = List<Int>()
  if genome.first.any(piece => piece.founder == founder) { givers.push(couple.one) }
  if genome.second.any(piece => piece.founder == founder) { givers.push(couple.other) }
  if givers.is_empty() { [couple.one, couple.other] } else { givers }
}

// A plain model, which follows every line back from a person and judges none until the end. It
// returns the boats and the last carrier of each that reaches the founder.
fn every_outcome(pedigree: Pedigree, founder: Founder, place: Int) -> List<(Int, Int)> {
  // Each has a place, the boats so far, and the last carrier, which is 0 until one is met.
  var ends = Set.of([(place, 0, 0)])
  for number in reverse 1..pedigree.generations.size {
    young = pedigree.generations[number]
    var earlier = Set<(Int, Int, Int)>()
    for (child, boats, last_carrier) in ends {
      latest = if young.people[child].carries(founder) {
        max(last_carrier, number)
      } else {
        last_carrier
      }

      for parent in allowed_parents(young, child, founder) {
        earlier.add((parent, if parent / 24 == child / 24 { boats } else { boats + 1 }, latest))
      }
    }

    ends = earlier
  }

  ends.filter_map(((end, boats, latest)) => if end == founder { (boats, latest) } else { none })
}

fn compare_with_model(pedigree: Pedigree, founder: Founder, place: Place) {
  best = every_outcome(pedigree, founder, place).min_by(((boats, latest)) => (boats, -latest))
  line = find(pedigree, founder, place) else {
    expect best is none
    return
  }

  expect line.size == pedigree.generations.size
  expect line[0].place == founder and line[line.size - 1].place == place
  for number in 1..line.size {
    expect allowed_parents(pedigree.generations[number], line[number].place, founder)
      .has(line[number - 1].place)
  }

  last_carrier = line.find_last_where(member => member.is_carrier) else panic("no carrier")
  expect best == (sailors(line).size, last_carrier)
}

test "a line has the fewest boats, and then the latest last carrier" (
  seed: u64,
  founder: Founder,
  steps: [Crossing?; 12],
) {
  pedigree = pedigree_after(seed, steps)
  for place in 0..population by 5 { compare_with_model(pedigree, founder, place) }
}

test "so it does once families have spread, with every sea open" {
  pedigree = pedigree_after(u64(each(1..4)), List.filled(each(0, 1, 18, 30), none))
  for founder in 0..population by 13 {
    for place in 0..population by 11 { compare_with_model(pedigree, founder, place) }
  }
}

test "so it does for a carrier and for somebody else, in the longest history" {
  pedigree = pedigree_after(1, List.filled(200, none))
  people = pedigree.living().people
  founder = people[0].genome.first[0].founder
  is_carrier = each(true, false)
  place = people.find_where(someone => someone.carries(founder) == is_carrier) else panic("nobody")
  compare_with_model(pedigree, founder, place)
}

test "a boat is dated by the person who sailed" {
  line = [0, 23, 24, 47, 23, 0].map(place => Member { place, is_carrier: true })
  expect sailors(line) == [1, 3]
}
