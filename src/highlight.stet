// Where the highlight of a trace starts on the map, and how the arrows move it.
import ./direction { Direction }
import ./genome { Founder }
import ./islands { Island, Place, island_count, island_of, population, reading_order, spot_of }
import ./person { Person }
import ./whereabouts { first_descendant }

// The first descendant on the island that's farthest from the founder's, the western on a tie.
// If there are none, it's the first person on the founder's island.
pub fn start(people: [Person], founder: Founder) -> Place {
  home = island_of(founder)
  all_islands: List<Island> = List.filled_by(island_count, island => island)
  for island in all_islands.sorted_by(island => (-(island - home).abs(), island)) {
    if first_descendant(people, founder, island) is some(place) { return place }
  }

  reading_order(home)[0]
}

// The places in one row of each of the islands, from west to east.
fn places_in_row(row: Int) -> List<Place> {
  places: List<Place> = List.filled_by(population, place => place)
  places.filter(place => spot_of(place).1 == row)
}

// The person who's next to this one on the map. At its edges, the highlight stays where it is.
pub fn neighbor(place: Place, direction: Direction) -> Place {
  row = spot_of(place).1
  next = match direction {
    :left => places_in_row(row).last_where(other => other < place)
    :right => places_in_row(row).first_where(other => other > place)
    :up => counterpart(place, row - 1)
    :down => counterpart(place, row + 1)
  }

  next else place
}

// Who's as many places from the left in another row of the same island, or else last in that row.
// Rows are offset by half a step, so taking the nearest would make Up and Down drift sideways.
fn counterpart(place: Place, row: Int) -> Place? {
  island = island_of(place)
  to_the_left =
    places_in_row(spot_of(place).1).count(other => island_of(other) == island and other < place)
  places_in_row(row).filter(other => island_of(other) == island).first_items(to_the_left + 1).last()
}
