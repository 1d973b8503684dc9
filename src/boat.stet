// Who sails, and where to, when a visitor sends a boat.
import ./genome { Founder }
import ./islands { Seas, Voyage, crossing_count, population }
import ./person { Person }
import ./whereabouts { first_descendant, lives_on }

// Whether a crossing is open, and has descendants on one shore and none on the other.
pub spec fn leads_onward(crossing: Int, founder: Founder, people: [Person], seas: Seas) -> Bool {
  0 <= crossing < crossing_count
    and seas[crossing]
    and lives_on(crossing, founder, people) != lives_on(crossing + 1, founder, people)
}

// The boat takes the westernmost open crossing that has descendants on just one shore.
pub fn choose(people: [Person], founder: Founder, seas: Seas) -> Voyage? {
  require people.size == population
  claim if result is some(boat) {
    people[boat.traveler].ancestors[founder]
      and not lives_on(boat.to, founder, people)
      and seas[boat.crossing()]
  }

  // No crossing that would do is passed over.
  claim every crossing in 0..crossing_count {
    if leads_onward(crossing, founder, people, seas) {
      result is some(boat) and boat.crossing() <= crossing
    }
  }

  for crossing in 0..crossing_count {
    if not seas[crossing] { continue }
    west = first_descendant(people, founder, crossing)
    east = first_descendant(people, founder, crossing + 1)
    match (west, east) {
      (some(traveler), none) => return Voyage { traveler, to: crossing + 1 }
      (none, some(traveler)) => return Voyage { traveler, to: crossing }
      else => {}
    }
  }

  none
}
