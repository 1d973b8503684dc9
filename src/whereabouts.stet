// Where on the islands a founder's family lives.
import ./genome { Founder }
import ./islands { Island, Place, island_count, island_of, population, reading_order }
import ./person { Person }

pub spec fn lives_on(island: Int, founder: Founder, people: [Person]) -> Bool {
  people.size == population and any place in 0..population {
    island_of(place) == island and people[place].ancestors[founder]
  }
}

// The first descendant on an island, as one reads a page.
pub fn first_descendant(people: [Person], founder: Founder, island: Island) -> Place? {
  require people.size == population
  claim (result is not none) == lives_on(island, founder, people)
  claim if result is some(place) {
    island_of(place) == island and people[place].ancestors[founder]
  }

  for place in reading_order(island) {
    if people[place].descends_from(founder) { return place }
  }

  none
}

// For each island, whether any of the family lives there.
pub fn homes(people: [Person], founder: Founder) -> List<Bool> {
  require people.size == population
  claim result.size == island_count
  claim every island in 0..island_count { result[island] == lives_on(island, founder, people) }

  List.filled_by(island_count, island => first_descendant(people, founder, island) is not none)
}
