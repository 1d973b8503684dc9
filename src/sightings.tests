// Compares the banner and the line of news, word for word, with plain models that look at each
// person in each generation.
import ./banner { Banner }
import ./genome { Founder }
import ./islands { Crossing, Seas, population }
import ./names
import ./news { bulletin }
import ./world { World }

// What somebody who looked at each living person would find of one founder's family.
data Sighting { descendants: Int, carriers: Int, homes: List<Int> }

fn Sighting.of(world: World, founder: Founder) -> Sighting {
  var seen = Sighting { descendants: 0, carriers: 0, homes: [] }
  for place, someone in world.living.people {
    if someone.genome.has_piece_of(founder) { seen.carriers += 1 }
    if someone.ancestors[founder] {
      seen.descendants += 1
      seen.homes.push_unique(place / 24)
    }
  }

  seen
}

fn is_open_between(one: Int, other: Int, seas: Seas) -> Bool {
  not seas[min(one, other)..max(one, other)].has(false)
}

// A plain model of the banner's second line. `past` has a sighting for each generation so far.
fn detail_from(past: [Sighting], seas: Seas, is_running: Bool, has_sent: Bool) -> Text {
  now = past[past.size - 1]
  if past.size == 1 and is_running {
    return "The founders are pairing off. Choose another with the arrow keys at any time."
  }

  if past.size == 1 {
    return "Choose a founder with the arrow keys, and press Space to find out."
  }

  if past.find_where(seen => seen.descendants == 0) is some(ended) {
    return "Since generation {ended}, nobody alive descends from them. Choose another founder."
  }

  if past.find_where(seen => seen.descendants == 120) is some(reached) {
    genes = match past.find_where(seen => seen.carriers == 0) {
      some(lost) => "Last piece lost in generation {lost}."
      none if now.carriers == 1 => "Their genes live on in 1 person."
      none => "Their genes live on in {now.carriers} people."
    }

    return "Reached everyone in generation {reached}. {genes}"
  }

  // Key n is for the sea to the west of island n.
  for key in 1..=4 {
    is_barrier = [(key - 1, key), (key, key - 1)].any(((near, far)) => {
      now.homes.has(near) and not now.homes.any(home => is_open_between(home, far, seas))
    })

    if is_barrier and not seas[key - 1] {
      return "A closed sea holds the family back. Press {key} to open it."
    }
  }

  extent = ["1 island", "2 islands", "3 islands", "4 islands", "every island"][now.homes.size - 1]
  genes = if now.carriers == 0 { ", but its founder's genes are gone" } else { "" }
  can_send = not has_sent
    and [0, 1, 2, 3].any(west => seas[west] and now.homes.has(west) != now.homes.has(west + 1))
  offer = if now.carriers == 0 { " b sends a boat." } else { " Press b to send a boat." }
  "The family lives on {extent}{genes}.{if can_send { offer } else { "" }}"
}

// A plain model of the line of news. `pasts` has each founder's sightings.
fn bulletin_from(pasts: [List<Sighting>]) -> Text {
  var items = List<Text>(), totals = List<Int>()
  for (descendants, label) in [(120, "Now everybody's ancestor"), (0, "Line ended")] {
    var fresh = List<Text>(), total = 0
    for founder, past in pasts {
      generations = past.count(seen => seen.descendants == descendants)
      if generations > 0 { total += 1 }
      if generations == 1 { fresh.push(names.founder(founder)) }
    }

    totals.push(total)
    if fresh.size == 1 { items.push("{label}: {fresh[0]}") }
    if fresh.size > 1 { items.push("{label}: {fresh[0]} +{fresh.size - 1} more") }
  }

  if not items.is_empty() { return items.join(" · ") }
  if totals.sum() == 120 {
    return "Everyone now has the very same ancestors: {totals[0]} of the 120 founders."
  }

  "Of 120 founders' lines, {totals[0]} reached everyone and {totals[1]} ended."
}

// In each step a crossing may be opened or closed, and b may be pressed for a founder. It returns
// all that was said.
fn compare_with_models(seed: u64, steps: [(Crossing?, Founder?)]) -> Set<Text> {
  var world = World.new(seed), pasts = List.filled(population, List<Sighting>())
  var said = Set<Text>()
  for (toggled, sender) in steps {
    if toggled is some(crossing) { world.toggle(crossing) }
    if sender is some(founder) { world.send_boat(founder) }
    has_sent = world.living.sent is not none
    for founder in 0..population {
      pasts[founder].push(Sighting.of(world, founder))
      for is_running in [false, true] {
        detail = Banner.of(world, founder, is_running, has_page: false).detail
        expect detail == detail_from(pasts[founder], world.seas, is_running, has_sent)
        said.add(detail)

        // With a page open, it's the same up to the first word that asks for something.
        fronts = ["Choose ", "Press ", "b sends "].map(ask => detail.cut_text(ask).0.trim())
        facts = fronts.min_by(front => front.size)
        expect Banner.of(world, founder, is_running, has_page: true).detail == facts
      }
    }

    expect bulletin(world) == bulletin_from(pasts)
    said.add(bulletin(world))
    world.advance()
  }

  said
}

test "every number and date in the news is what looking at the people shows" {
  var said = Set<Text>()
  for seed in 1..4 {
    said.add_all(compare_with_models(u64(seed), List.filled(50, (none, none))))
  }

  // These histories have to reach the rarer wordings, or they'd go unchecked.
  for words in ["in 1 person", "on 1 island", "every island", "are gone", "piece lost"] {
    expect said.any(text => text.contains(words))
  }

  expect said.has("The family lives on 2 islands. Press b to send a boat.")
  expect said.has(
    "The family lives on 4 islands, but its founder's genes are gone. b sends a boat."
  )
  expect said.any(text => text.starts_with("Line ended"))
  expect said.any(text => text.starts_with("Now everybody's"))
  expect said.any(text => text.starts_with("Of 120") and not text.contains(" 0 "))
  expect said.any(text => text.starts_with("Everyone now"))
}

test "the news stays true as seas open and close" (seed: u64, steps: [(Crossing?, Founder?); 12]) {
  _ = compare_with_models(seed, steps)
}
