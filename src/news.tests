fn after(generations: Int, closed: [Crossing] = []) -> World {
  var world = World.new(1)
  for crossing in closed { world.toggle(crossing) }
  for _ in 0..generations { world.advance() }
  world
}

test "the words of every banner are true of the people alive, and fit the screen" {
  var world = World.new(u64(each(1..4))), kinds = Set<Announcement>()
  for _ in 0..45 {
    people = world.living.people
    for founder in 0..population {
      shown = banner(world, founder)
      kinds.add(shown.kind)
      is_universal = people.all(someone => someone.descends_from(founder))
      has_genes = people.any(someone => someone.carries(founder))
      expect shown.headline.contains(names.founder_in_full(founder))
      expect shown.headline.contains("is everybody's ancestor") == is_universal
      expect shown.headline.contains("nobody carries") == (is_universal and not has_genes)
      expect shown.headline.contains("has ended")
        == not people.any(someone => someone.descends_from(founder))
      if shown.detail.contains("genes are gone") { expect not has_genes }
      expect shown.headline.char_count() <= 80 and shown.detail.char_count() <= 80
    }

    world.advance()
  }

  expect kinds.size == Announcement.all.size
}

test "a ghost's banner dates both its spread and the loss of its genes" {
  world = after(60)
  founder = world.lines.find_where(family => family.is_ghost()) else panic("there's no ghost")
  history = world.lines[founder].history
  reached = history.find_where(tally => tally.descendants == population) else panic("never")
  lost = history.find_where(tally => tally.carriers == 0) else panic("never")
  expect banner(world, founder).detail
    == "Reached everyone in generation {reached}. The last piece was lost in generation {lost}."
}

test "the bulletin tells of a line in the generation that it ends or reaches everyone" {
  var world = World.new(u64(each(1..4)))
  for _ in 0..45 {
    before = copy world.lines
    world.advance()
    text = bulletin(world)
    for (fate, label) in [
      (Fate.universal, "Now everybody's ancestor: "),
      (Fate.ended, "Line ended: "),
    ] {
      founders = List.filled_by(population, founder => founder).filter(founder => {
        world.lines[founder].fate == fate and before[founder].fate != fate
      })

      expect text.contains(label) == not founders.is_empty()
      if founders.size > 1 {
        expect text.contains("{label}{names.founder(founders[0])} +{founders.size - 1} more")
      }
    }

    expect text.char_count() <= 80
  }
}

test "the bulletin says when everyone has the same ancestors" {
  expect bulletin(after(0)) == "Of 120 founders' lines, 0 reached everyone and 0 ended."
  world = after(60)
  shared = world.living.people[0].ancestors.count(is_ancestor => is_ancestor)
  expect bulletin(world)
    == "Everyone now has the very same ancestors: {shared} of the 120 founders."
}

test "the banner names the closed sea that holds a family back" {
  world = after(30, closed: [1])
  for founder in 0..population {
    if world.lines[founder].fate != :ended {
      expect banner(world, founder).detail.ends_with("Press 2 to open it.")
    }
  }
}

test "a closed sea is no barrier to a family that's already past it, or not yet at it" {
  world = after(0, closed: [1])
  expect barrier(world, [false, true, true, false, false]) is none
  expect barrier(world, [true, false, false, false, false]) is none
  expect barrier(world, [false, false, true, true, false]) == 1
}
