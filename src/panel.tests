import random

fn drawn(world: World, founder: Founder) -> Text {
  var frame = Frame.new((columns, rows))
  draw(edit frame, world, founder)
  frame.text()
}

fn lit_pieces(row: Str) -> Int { 2 * row.count("█") + row.count("▀") + row.count("▄") }

test "a founder starts with all of their own genes" {
  text = drawn(World.new(1), 5)
  expect text.count(" 1 of 120") == 2 and text.contains("nobody yet")
  expect lit_pieces(text.lines()[2]) == 2 * genome_size
}

test "a founder's child has one whole set, of pieces from either side" (seed: u32) {
  var rng = random.new(seed)
  child = Person.child_of(Person.founder(0), Person.founder(1), edit rng)
  expect inherited_pieces(child, 1) == Lights { second: [true; genome_size] }
  left = surviving_pieces([child], 1)
  for at in 0..genome_size { expect left.first[at] != left.second[at] }
}

test "the panel shows the tally, and lost pieces never come back" {
  founder = each(10, 60, 110)
  var world = World.new(1), before = surviving_pieces(world.living.people, founder)
  for _ in 0..40 {
    world.advance()
    tally = world.lines[founder].tally
    text = drawn(world, founder)
    shown = text.lines()
    expect shown[0].contains(" {tally.descendants} of 120")
    expect shown[1].contains(" {tally.carriers} of 120")
    expect (lit_pieces(shown[2]) == 0) == (tally.carriers == 0)
    expect (lit_pieces(shown[3]) == 0) == (tally.carriers == 0)

    after = surviving_pieces(world.living.people, founder)
    for at in 0..genome_size {
      expect (before.first[at] or not after.first[at])
        and (before.second[at] or not after.second[at])
    }

    before = after
  }
}

expect share(48, 1440) == "48 of 1,440 people so far (3.3%)"
