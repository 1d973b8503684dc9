// Who sails, and where to, when a visitor sends a boat.
import ./genome { Founder }
import ./islands { Island, Place, Seas, Voyage, crossing_count, reading_order }
import ./person { Person }

fn first_descendant(people: [Person], founder: Founder, island: Island) -> Place? {
  for place in reading_order(island) {
    if people[place].descends_from(founder) { return place }
  }

  none
}

// The boat takes the westernmost open crossing that has descendants on just one shore.
pub fn choose(people: [Person], founder: Founder, seas: Seas) -> Voyage? {
  for crossing in 0..crossing_count {
    if not seas[crossing] { continue }
    west = first_descendant(people, founder, crossing)
    east = first_descendant(people, founder, crossing + 1)
    match (west, east) {
      (some(traveler), none) => return Voyage { traveler, to: crossing + 1 }
      (none, some(traveler)) => return Voyage { traveler, to: crossing }
      else => {}
    }
  }

  none
}
