import ./app { App }
import ./cells { Cells }

test "an arrow moves the highlight the way that it points, unless it's at that edge" {
  people = Cells.of_map(App.new(1), each((80, 9), (103, 14), (150, 24))).with_marks("○●◆")
  (direction, east, south) = each(
    (Direction.left, -1, 0),
    (Direction.right, 1, 0),
    (Direction.up, 0, -1),
    (Direction.down, 0, 1),
  )

  var stuck = 0
  for place in 0..population {
    (from, to) = (people[place], people[neighbor(place, direction)])
    (across, down) = (to.column - from.column, to.row - from.row)
    if from == to {
      stuck += 1
    } else {
      expect across * east + down * south >= max(across.abs(), down.abs())
    }
  }

  // There are six rows, and each island has three people at its top and three at its bottom.
  expect stuck == if east != 0 { 6 } else { 15 }
}

test "Left and Right undo each other" {
  for place in 0..population {
    next = neighbor(place, :right)
    if next != place { expect neighbor(next, :left) == place }
  }
}

test "the arrows reach everybody from anywhere" {
  var reached: List<Place> = [each(0..population)]
  for done in 0..population {
    expect done < reached.size
    for direction in Direction.all { reached.push_unique(neighbor(reached[done], direction)) }
  }
}

test "it starts where somebody who looked at the map would put it" {
  var exhibit = App.new(1), has_tied = false, has_ended = false
  for _ in 0..14 {
    for founder in 0..population {
      exhibit.chosen = founder
      (people, home) = (Cells.of_map(exhibit).with_marks("○●◆"), founder / 24)
      family = people.filter(one => one.mark != '○')
      shores = Set.of(family.map(one => one.column / 16))
      farthest = shores.map(island => (island - home).abs()).max() else 0
      island = if shores.has(home - farthest) { home - farthest } else { home + farthest }
      if farthest > 0 and shores.has_all(Set.of([home - farthest, home + farthest])) {
        has_tied = true
      }

      if family.is_empty() { has_ended = true }

      candidates = if family.is_empty() { people } else { family }
      first =
        candidates.filter(one => one.column / 16 == island).min_by(one => (one.row, one.column))
      expect first == people[start(exhibit.world.living.people, founder)]
    }

    exhibit.next_generation()
  }

  expect has_tied and has_ended
}
