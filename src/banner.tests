import ./islands { Crossing, population }

fn after(generations: Int, closed: [Crossing] = []) -> World {
  var world = World.new(1)
  for crossing in closed { world.toggle(crossing) }
  for _ in 0..generations { world.advance() }
  world
}

test "the words of every banner are true of the people alive, and fit the screen" {
  var world = World.new(u64(each(1..4))), standings = Set<Standing>()
  for _ in 0..45 {
    people = world.living.people
    for founder in 0..population {
      shown = Banner.of(world, founder, is_running: founder % 2 == 0, has_page: false)
      standings.add(shown.standing)
      is_universal = people.all(someone => someone.descends_from(founder))
      has_genes = people.any(someone => someone.carries(founder))
      expect shown.headline.contains(names.founder_in_full(founder))
      expect shown.headline.contains("is everybody's ancestor") == is_universal
      expect shown.headline.contains("nobody carries") == (is_universal and not has_genes)
      expect shown.headline.contains("has ended")
        == not people.any(someone => someone.descends_from(founder))
      if shown.detail.contains("genes are gone") { expect not has_genes }
      expect shown.headline.char_count() <= 80 and shown.detail.char_count() <= 80
    }

    world.advance()
  }

  expect standings.size == Standing.all.size
}

test "a ghost's banner dates both its spread and the loss of its genes" {
  world = after(60)
  founder = world.families.find_where(family => family.is_ghost()) else panic("there's no ghost")
  history = world.families[founder].history
  reached = history.find_where(tally => tally.descendants == population) else panic("never")
  lost = history.find_where(tally => tally.carriers == 0) else panic("never")
  expect Banner.of(world, founder, is_running: true, has_page: false).detail
    == "Reached everyone in generation {reached}. Last piece lost in generation {lost}."
}

test "the banner names the closed sea that holds a family back" {
  world = after(30, closed: [1])
  for founder in 0..population {
    if world.families[founder].fate != :ended {
      expect Banner.of(world, founder, is_running: true, has_page: false).detail
        .ends_with("Press 2 to open it.")
    }
  }
}

test "a banner that blames a closed sea says whether the founder's genes are gone" {
  world = after(30, closed: [1])
  var answers = Set<Bool>()
  for founder in 0..population {
    if world.families[founder].fate == :ended { continue }
    are_gone = not world.living.people.any(someone => someone.carries(founder))
    answers.add(are_gone)
    genes = if are_gone { ", whose genes are gone" } else { "" }
    expect Banner.of(world, founder, is_running: true, has_page: false).headline
      == "Following {names.founder_in_full(founder)}{genes}"
  }

  expect answers.size == 2
}
