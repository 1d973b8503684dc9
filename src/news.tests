import ./islands { Crossing, Seas }

fn after(generations: Int, closed: [Crossing] = []) -> World {
  var world = World.new(1)
  for crossing in closed { world.toggle(crossing) }
  for _ in 0..generations { world.advance() }
  world
}

test "the words of every banner are true of the people alive, and fit the screen" {
  var world = World.new(u64(each(1..4))), standings = Set<Standing>()
  for _ in 0..45 {
    people = world.living.people
    for founder in 0..population {
      shown = banner(world, founder, is_running: founder % 2 == 0)
      standings.add(shown.standing)
      is_universal = people.all(someone => someone.descends_from(founder))
      has_genes = people.any(someone => someone.carries(founder))
      expect shown.headline.contains(names.founder_in_full(founder))
      expect shown.headline.contains("is everybody's ancestor") == is_universal
      expect shown.headline.contains("nobody carries") == (is_universal and not has_genes)
      expect shown.headline.contains("has ended")
        == not people.any(someone => someone.descends_from(founder))
      if shown.detail.contains("genes are gone") { expect not has_genes }
      expect shown.headline.char_count() <= 80 and shown.detail.char_count() <= 80
    }

    world.advance()
  }

  expect standings.size == Standing.all.size
}

test "a ghost's banner dates both its spread and the loss of its genes" {
  world = after(60)
  founder = world.lines.find_where(family => family.is_ghost()) else panic("there's no ghost")
  history = world.lines[founder].history
  reached = history.find_where(tally => tally.descendants == population) else panic("never")
  lost = history.find_where(tally => tally.carriers == 0) else panic("never")
  expect banner(world, founder, is_running: true).detail
    == "Reached everyone in generation {reached}. Last piece lost in generation {lost}."
}

test "the bulletin tells of a line in the generation that it ends or reaches everyone" {
  var world = World.new(u64(each(1..4)))
  for _ in 0..45 {
    before = copy world.lines
    world.advance()
    text = bulletin(world)
    for (fate, label) in [
      (Fate.universal, "Now everybody's ancestor: "),
      (Fate.ended, "Line ended: "),
    ] {
      founders = List.filled_by(population, founder => founder).filter(founder => {
        world.lines[founder].fate == fate and before[founder].fate != fate
      })

      expect text.contains(label) == not founders.is_empty()
      if founders.size > 1 {
        expect text.contains("{label}{names.founder(founders[0])} +{founders.size - 1} more")
      }
    }

    expect text.char_count() <= 80
  }
}

test "the bulletin says when everyone has the same ancestors" {
  expect bulletin(after(0)) == "Of 120 founders' lines, 0 reached everyone and 0 ended."
  world = after(60)
  shared = world.living.people[0].ancestors.count(is_ancestor => is_ancestor)
  expect bulletin(world)
    == "Everyone now has the very same ancestors: {shared} of the 120 founders."
}

test "the banner names the closed sea that holds a family back" {
  world = after(30, closed: [1])
  for founder in 0..population {
    if world.lines[founder].fate != :ended {
      expect banner(world, founder, is_running: true).detail.ends_with("Press 2 to open it.")
    }
  }
}

test "a banner that blames a closed sea says whether the founder's genes are gone" {
  world = after(30, closed: [1])
  var answers = Set<Bool>()
  for founder in 0..population {
    if world.lines[founder].fate == :ended { continue }
    are_gone = not world.living.people.any(someone => someone.carries(founder))
    answers.add(are_gone)
    genes = if are_gone { ", whose genes are gone" } else { "" }
    expect banner(world, founder, is_running: true).headline
      == "Following {names.founder_in_full(founder)}{genes}"
  }

  expect answers.size == 2
}

// What somebody who looked at each living person would find of one founder's family.
data Sighting { descendants: Int, carriers: Int, homes: List<Int> }

fn Sighting.of(world: World, founder: Founder) -> Sighting {
  var seen = Sighting { descendants: 0, carriers: 0, homes: [] }
  for place, someone in world.living.people {
    if someone.genome.has_piece_of(founder) { seen.carriers += 1 }
    if someone.ancestors[founder] {
      seen.descendants += 1
      seen.homes.push_unique(place / 24)
    }
  }

  seen
}

fn is_open_between(one: Int, other: Int, seas: Seas) -> Bool {
  not seas[min(one, other)..max(one, other)].has(false)
}

// A plain model of the banner's second line. `past` has a sighting for each generation so far.
fn detail_from(past: [Sighting], seas: Seas, is_running: Bool, has_sent: Bool) -> Text {
  now = past[past.size - 1]
  if past.size == 1 and is_running {
    return "The founders are pairing off. Choose another with the arrow keys at any time."
  }

  if past.size == 1 {
    return "Choose a founder with the arrow keys, and press Space to find out."
  }

  if past.find_where(seen => seen.descendants == 0) is some(ended) {
    return "Since generation {ended}, nobody alive descends from them. Choose another founder."
  }

  if past.find_where(seen => seen.descendants == 120) is some(reached) {
    genes = match past.find_where(seen => seen.carriers == 0) {
      some(lost) => "Last piece lost in generation {lost}."
      none if now.carriers == 1 => "Their genes live on in 1 person."
      none => "Their genes live on in {now.carriers} people."
    }

    return "Reached everyone in generation {reached}. {genes}"
  }

  // Key n is for the sea to the west of island n.
  for key in 1..=4 {
    is_barrier = [(key - 1, key), (key, key - 1)].any(((near, far)) => {
      now.homes.has(near) and not now.homes.any(home => is_open_between(home, far, seas))
    })

    if is_barrier and not seas[key - 1] {
      return "A closed sea holds the family back. Press {key} to open it."
    }
  }

  extent = ["1 island", "2 islands", "3 islands", "4 islands", "every island"][now.homes.size - 1]
  genes = if now.carriers == 0 { ", but its founder's genes are gone" } else { "" }
  can_send = not has_sent
    and [0, 1, 2, 3].any(west => seas[west] and now.homes.has(west) != now.homes.has(west + 1))
  offer = if now.carriers == 0 { " b sends a boat." } else { " Press b to send a boat." }
  "The family lives on {extent}{genes}.{if can_send { offer } else { "" }}"
}

// A plain model of the line of news. `pasts` has each founder's sightings.
fn bulletin_from(pasts: [List<Sighting>]) -> Text {
  var items = List<Text>(), totals = List<Int>()
  for (descendants, label) in [(120, "Now everybody's ancestor"), (0, "Line ended")] {
    var fresh = List<Text>(), total = 0
    for founder, past in pasts {
      generations = past.count(seen => seen.descendants == descendants)
      if generations > 0 { total += 1 }
      if generations == 1 { fresh.push(names.founder(founder)) }
    }

    totals.push(total)
    if fresh.size == 1 { items.push("{label}: {fresh[0]}") }
    if fresh.size > 1 { items.push("{label}: {fresh[0]} +{fresh.size - 1} more") }
  }

  if not items.is_empty() { return items.join(" · ") }
  if totals.sum() == 120 {
    return "Everyone now has the very same ancestors: {totals[0]} of the 120 founders."
  }

  "Of 120 founders' lines, {totals[0]} reached everyone and {totals[1]} ended."
}

// In each step a crossing may be opened or closed, and b may be pressed for a founder. It returns
// all that was said.
fn compare_with_models(seed: u64, steps: [(Crossing?, Founder?)]) -> Set<Text> {
  var world = World.new(seed), pasts = List.filled(population, List<Sighting>())
  var said = Set<Text>()
  for (toggled, sender) in steps {
    if toggled is some(crossing) { world.toggle(crossing) }
    if sender is some(founder) { world.send_boat(founder) }
    has_sent = world.living.sent is not none
    for founder in 0..population {
      pasts[founder].push(Sighting.of(world, founder))
      for is_running in [false, true] {
        detail = banner(world, founder, is_running).detail
        expect detail == detail_from(pasts[founder], world.seas, is_running, has_sent)
        said.add(detail)

        // With a page open, it's the same up to the first word that asks for something.
        fronts = ["Choose ", "Press ", "b sends "].map(ask => detail.cut_text(ask).0.trim())
        facts = fronts.min_by(front => front.size)
        expect banner(world, founder, is_running, has_page: true).detail == facts
      }
    }

    expect bulletin(world) == bulletin_from(pasts)
    said.add(bulletin(world))
    world.advance()
  }

  said
}

test "every number and date in the news is what looking at the people shows" {
  var said = Set<Text>()
  for seed in 1..4 {
    said.add_all(compare_with_models(u64(seed), List.filled(50, (none, none))))
  }

  // These histories have to reach the rarer wordings, or they'd go unchecked.
  for words in ["in 1 person", "on 1 island", "every island", "are gone", "piece lost"] {
    expect said.any(text => text.contains(words))
  }

  expect said.has("The family lives on 2 islands. Press b to send a boat.")
  expect said.has(
    "The family lives on 4 islands, but its founder's genes are gone. b sends a boat."
  )
  expect said.any(text => text.starts_with("Line ended"))
  expect said.any(text => text.starts_with("Now everybody's"))
  expect said.any(text => text.starts_with("Of 120") and not text.contains(" 0 "))
  expect said.any(text => text.starts_with("Everyone now"))
}

test "the news stays true as seas open and close" (seed: u64, steps: [(Crossing?, Founder?); 12]) {
  _ = compare_with_models(seed, steps)
}

// Lines end early and reach everyone late, so none of the first 4,000 seeds has both at once.
// Nor does a history give one name alone, since the two founders in a couple share their fate.
test "when lines end and reach everyone in one generation, the bulletin tells of both" {
  expect latest([112, 113, 114], [0])
    == "Now everybody's ancestor: Quileth +2 more · Line ended: Ada"
}
