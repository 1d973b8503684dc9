fn App.wait(edit self, time: Duration) {
  for _ in 0..time.ms() / tick.ms() { @on_tick() }
}

test "left alone, it begins after 30 seconds, and starts over after 3 minutes" {
  var exhibit = App.new(1)
  exhibit.toggle_crossing(2)
  exhibit.wait(29s)
  expect not exhibit.is_running
  exhibit.wait(150s)
  expect exhibit.world.number == 59
  exhibit.wait(1s)
  expect exhibit.world.number == 0 and exhibit.world.seas == islands.all_open
  exhibit.wait(35s)
  expect exhibit.world.number == 2
}

test "a pause lasts for a minute, and then it plays on from where it stood" {
  var exhibit = App.new(1)
  exhibit.toggle_running()
  exhibit.wait(each(1s, 10s))
  exhibit.toggle_running()
  exhibit.on_any_key()
  (number, age) = (exhibit.world.number, exhibit.age)
  exhibit.wait(1m - tick)
  expect exhibit.world.number == number and exhibit.age == age
  exhibit.wait(tick)
  expect exhibit.world.number == number and exhibit.age == age + 1
}

test "it leaves an ended family only once the visitor has gone" {
  var exhibit = App.new(1)
  exhibit.next_generation()
  childless = exhibit.world.families.find_where(family => family.fate == :ended) else panic("none")
  exhibit.chosen = childless
  exhibit.toggle_running()
  exhibit.wait(29s)
  expect exhibit.chosen == childless
  exhibit.wait(1s)
  expect exhibit.world.families[exhibit.chosen].fate != :ended
}

test "a seed gives the same history each time" (seed: u64) {
  var one = App.new(seed), other = App.new(seed)
  for _ in 0..3 {
    one.next_generation()
    other.next_generation()
  }

  expect one.chosen == other.chosen and one.world.living.parents == other.world.living.parents
}

test "unattended, it shows the end of a family for three generations" {
  var exhibit = App.new(1), future = copy exhibit.world
  future.advance()
  childless = future.families.find_where(family => family.fate == :ended) else panic("none")
  exhibit.chosen = childless
  while exhibit.world.number < 4 {
    expect exhibit.chosen == childless
    exhibit.on_tick()
  }

  exhibit.on_tick()
  expect exhibit.world.families[exhibit.chosen].fate != :ended
}

test "unattended, it stays with a founder whose family goes on" {
  var exhibit = App.new(1)
  founder = exhibit.chosen
  exhibit.wait(179s)
  expect exhibit.chosen == founder and exhibit.world.families[founder].fate == :universal
}

test "it starts over even if the last visitor left the explanation open" {
  var exhibit = App.new(1)
  exhibit.next_generation()
  exhibit.open_explanation()
  exhibit.wait(1m - tick)
  expect exhibit.world.number == 1 and exhibit.page == :explanation
  exhibit.wait(2m)
  expect exhibit.world.number == 49 and exhibit.page is none
  exhibit.wait(tick)
  expect exhibit.world.number == 0 and exhibit.page is none
}

test "when it plays on, it keeps the history and the seas, and leaves a family that has ended" {
  var exhibit = App.new(1)
  exhibit.toggle_crossing(2)
  for _ in 0..4 { exhibit.next_generation() }
  ended = exhibit.world.families.find_where(family => family.fate == :ended and family.since == 1)
    else panic("none")
  exhibit.chosen = ended
  if each(false, true) { exhibit.open_explanation() }
  var expected = copy exhibit.world
  expected.advance()

  exhibit.wait(1m - tick)
  expect exhibit.chosen == ended
  exhibit.wait(2500ms)
  expect exhibit.world.families[exhibit.chosen].fate != :ended
  expect exhibit.world.number == 5 and exhibit.world.seas == [true, true, false, true]
  expect exhibit.world.living.parents == expected.living.parents
}

test "each new start has another history, and a founder chosen at random" {
  var exhibit = App.new(1), homes = Set<Int>(), histories = Set<List<Int>>()
  for _ in 0..30 {
    exhibit.start_over()
    exhibit.next_generation()
    homes.add(islands.island_of(exhibit.chosen))
    histories.add(exhibit.world.living.parents.map(couple => Int(couple.one)))
  }

  expect homes.size == 5 and histories.size == 30
}

test "unattended, it never sends a boat" {
  var exhibit = App.new(5)
  for _ in 0..4m.ms() / tick.ms() {
    exhibit.on_tick()
    expect exhibit.world.living.sent is none
  }
}
