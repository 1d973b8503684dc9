// Finds a closed sea to blame for holding a family back. Throughout, `homes` says for each island
// whether any of the family lives there.
import ./islands { Crossing, Seas, crossing_count, island_count }

// Whether a descendant lives on an island, or could get there over open crossings.
spec fn is_within_reach(island: Int, seas: Seas, homes: [Bool]) -> Bool {
  0 <= island < island_count and homes.size == island_count and any home in 0..island_count {
    homes[home] and every crossing in min(home, island)..max(home, island) { seas[crossing] }
  }
}

// Whether a closed crossing has descendants on one shore, and the other is out of their reach.
spec fn holds_back(crossing: Int, seas: Seas, homes: [Bool]) -> Bool {
  0 <= crossing < crossing_count
    and homes.size == island_count
    and not seas[crossing]
    and ((homes[crossing] and not is_within_reach(crossing + 1, seas, homes))
      or (homes[crossing + 1] and not is_within_reach(crossing, seas, homes)))
}

// Whether a living family is missing from some island, and no open crossing leads to a new one.
spec fn is_stuck(seas: Seas, homes: [Bool]) -> Bool {
  homes.size == island_count
    and homes.has(true)
    and homes.has(false)
    and every crossing in 0..crossing_count {
      if seas[crossing] { homes[crossing] == homes[crossing + 1] }
    }
}

// For each island, whether the family is there or could spread there, eastward or westward.
fn widest_spread(seas: Seas, homes: [Bool]) -> List<Bool> {
  require homes.size == island_count
  claim result.size == island_count
  claim every island in 0..island_count { result[island] == is_within_reach(island, seas, homes) }

  var spread = copy homes
  for crossing in 0..crossing_count {
    if seas[crossing] and spread[crossing] { spread[crossing + 1] = true }
  }

  for crossing in reverse 0..crossing_count {
    if seas[crossing] and spread[crossing + 1] { spread[crossing] = true }
  }

  spread
}

// The westernmost closed crossing that holds the family back.
pub fn find(seas: Seas, homes: [Bool]) -> Crossing? {
  require homes.size == island_count
  claim if result is some(crossing) { holds_back(crossing, seas, homes) }
  claim every crossing in 0..crossing_count {
    if holds_back(crossing, seas, homes) { result is some(blamed) and blamed <= crossing }
  }

  // A visitor is never left waiting for a family that can't spread.
  claim if is_stuck(seas, homes) { result is not none }

  spread = widest_spread(seas, homes)
  for crossing in 0..crossing_count {
    (west, east) = (crossing, crossing + 1)
    is_edge = (homes[west] and not spread[east]) or (homes[east] and not spread[west])
    if is_edge and not seas[crossing] { return crossing }
  }

  none
}
