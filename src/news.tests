test "the bulletin tells of a family in the generation that it ends or reaches everyone" {
  var world = World.new(u64(each(1..4)))
  for _ in 0..45 {
    before = copy world.families
    world.advance()
    text = bulletin(world)
    for (fate, label) in [
      (Fate.universal, "Now everybody's ancestor: "),
      (Fate.ended, "Line ended: "),
    ] {
      founders = List.filled_by(population, founder => founder).filter(founder => {
        world.families[founder].fate == fate and before[founder].fate != fate
      })

      expect text.contains(label) == not founders.is_empty()
      if founders.size > 1 {
        expect text.contains("{label}{names.founder(founders[0])} +{founders.size - 1} more")
      }
    }

    expect text.char_count() <= 80
  }
}

test "the bulletin says when everyone has the same ancestors" {
  var world = World.new(1)
  expect bulletin(world) == "Of 120 founders' lines, 0 reached everyone and 0 ended."
  for _ in 0..60 { world.advance() }
  shared = world.living.people[0].ancestors.count(is_ancestor => is_ancestor)
  expect bulletin(world)
    == "Everyone now has the very same ancestors: {shared} of the 120 founders."
}

// Families end early and reach everyone late, so none of the first 4,000 seeds has both at once.
// Nor does a history give one name alone, since the two founders in a couple share their fate.
test "when families end and reach everyone in one generation, the bulletin tells of both" {
  expect latest([112, 113, 114], [0])
    == "Now everybody's ancestor: Quileth +2 more · Line ended: Ada"
}
