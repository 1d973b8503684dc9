// What the display announces about the chosen founder, and about the others.
import ./genome { Founder }
import ./islands { Crossing, Seas, crossing_count, island_count, population }
import ./line { Fate, is_true_fate }
import ./names
import ./standing { Standing }
import ./whereabouts
import ./world { World }

// The two lines of the banner.
pub data Banner { standing: Standing, headline: Text, detail: Text }

// The second line is the facts and then the request, which alone may ask for a key.
data Wording { headline: Text, facts: Text = "", request: Text = "" }

pub fn banner(world: World, founder: Founder, is_running: Bool, has_page: Bool = false) -> Banner {
  claim result.standing == Standing.of(world, founder)

  standing = Standing.of(world, founder)
  name = names.founder_in_full(founder)
  family = world.lines[founder]
  reached = "Reached everyone in generation {family.since}."
  question = "Will {name} become everybody's ancestor?"
  Wording { headline, facts, request } = match standing {
    :spreading if world.number == 0 and is_running => Wording {
      headline: question,
      facts: "The founders are pairing off.",
      request: "Choose another with the arrow keys at any time.",
    }
    :spreading if world.number == 0 => Wording {
      headline: question,
      request: "Choose a founder with the arrow keys, and press Space to find out.",
    }
    :spreading => progress(world, founder)
    :ended => Wording {
      headline: "The line of {name} has ended",
      facts: "Since generation {family.since}, nobody alive descends from them.",
      request: "Choose another founder.",
    }
    :universal => {
      carriers = family.tally.carriers.with_noun("person", "people")
      Wording {
        headline: "{name} is everybody's ancestor!",
        facts: "{reached} Their genes live on in {carriers}.",
      }
    }
    :ghost => {
      lost_in = family.genes_lost_in else panic("the loss is dated when the last carrier goes")
      Wording {
        headline: "{name} is everybody's ancestor, yet nobody carries their genes!",
        facts: "{reached} Last piece lost in generation {lost_in}.",
      }
    }
  }

  // While a page is open, a key would only close it.
  Banner { standing, headline, detail: if has_page { facts } else { "{facts} {request}".trim() } }
}

// Whether a descendant lives on an island, or could get there over open crossings.
spec fn is_within_reach(island: Int, seas: Seas, reached: [Bool]) -> Bool {
  0 <= island < island_count and reached.size == island_count and any home in 0..island_count {
    reached[home] and every crossing in min(home, island)..max(home, island) { seas[crossing] }
  }
}

// Whether a closed crossing has descendants on one shore, and the other is out of their reach.
spec fn holds_back(crossing: Int, seas: Seas, reached: [Bool]) -> Bool {
  0 <= crossing < crossing_count
    and reached.size == island_count
    and not seas[crossing]
    and ((reached[crossing] and not is_within_reach(crossing + 1, seas, reached))
      or (reached[crossing + 1] and not is_within_reach(crossing, seas, reached)))
}

// Whether a living family is missing from some island, and no open crossing leads to a new one.
spec fn is_stuck(seas: Seas, reached: [Bool]) -> Bool {
  reached.size == island_count
    and reached.has(true)
    and reached.has(false)
    and every crossing in 0..crossing_count {
      if seas[crossing] { reached[crossing] == reached[crossing + 1] }
    }
}

// For each island, whether the family is there or could spread there, eastward or westward.
fn reach(seas: Seas, reached: [Bool]) -> List<Bool> {
  require reached.size == island_count
  claim result.size == island_count
  claim every island in 0..island_count { result[island] == is_within_reach(island, seas, reached) }

  var spread = copy reached
  for crossing in 0..crossing_count {
    if seas[crossing] and spread[crossing] { spread[crossing + 1] = true }
  }

  for crossing in reverse 0..crossing_count {
    if seas[crossing] and spread[crossing + 1] { spread[crossing] = true }
  }

  spread
}

// The westernmost closed crossing that holds the family back.
fn barrier(seas: Seas, reached: [Bool]) -> Crossing? {
  require reached.size == island_count
  claim if result is some(crossing) { holds_back(crossing, seas, reached) }
  claim every crossing in 0..crossing_count {
    if holds_back(crossing, seas, reached) { result is some(blamed) and blamed <= crossing }
  }

  // A visitor is never left waiting for a family that can't spread.
  claim if is_stuck(seas, reached) { result is not none }

  can_reach = reach(seas, reached)
  for crossing in 0..crossing_count {
    (west, east) = (crossing, crossing + 1)
    is_edge = (reached[west] and not can_reach[east]) or (reached[east] and not can_reach[west])
    if is_edge and not seas[crossing] { return crossing }
  }

  none
}

// What's said of a family that's still spreading.
fn progress(world: World, founder: Founder) -> Wording {
  following = "Following {names.founder_in_full(founder)}"
  has_lost_genes = world.lines[founder].tally.carriers == 0
  reached = whereabouts.homes(world.living.people, founder)
  if barrier(world.seas, reached) is some(crossing) {
    // The second line has no room for the genes.
    return Wording {
      headline: if has_lost_genes { "{following}, whose genes are gone" } else { following },
      facts: "A closed sea holds the family back.",
      request: "Press {crossing + 1} to open it.",
    }
  }

  count = reached.count(is_there => is_there)
  extent = if count == island_count { "every island" } else { count.with_noun("island", "islands") }
  genes = if has_lost_genes { ", but its founder's genes are gone" } else { "" }
  Wording {
    headline: following,
    facts: "The family lives on {extent}{genes}.",
    request: boat_offer(world.boat_for(founder) is not none, has_lost_genes),
  }
}

// With the genes, even the shorter offer takes the line to all of 80 columns.
table boat_offer(can_send: Bool, has_lost_genes: Bool) -> Str {
  false | _     => ""
  true  | false => "Press b to send a boat."
  true  | true  => "b sends a boat."
}

spec fn has_fate(world: World, founder: Int, fate: Fate) -> Bool {
  0 <= founder < population and is_true_fate(fate, founder, world.living.people)
}

spec fn is_news(world: World, founder: Int, fate: Fate) -> Bool {
  has_fate(world, founder, fate) and world.lines[founder].since == world.number
}

// The founders who met this fate in the living generation.
fn newly_decided(world: World, fate: Fate) -> List<Founder> {
  claim result == range_list(0, population).filter(who => is_news(world, who, fate))

  var founders = List<Founder>()
  for founder in 0..population {
    invariant founders == range_list(0, founder).filter(who => is_news(world, who, fate))

    family = world.lines[founder]
    if family.fate == fate and family.since == world.number { founders.push(founder) }
  }

  founders
}

// Names the first of these founders, if there are any, and counts the rest.
fn in_brief(founders: [Founder]) -> Text? {
  first = names.founder(try founders.first())
  if founders.size == 1 { first } else { "{first} +{founders.size - 1} more" }
}

fn latest(universal: [Founder], ended: [Founder]) -> Text? {
  var items = List<Text>()
  if in_brief(universal) is some(who) { items.push("Now everybody's ancestor: {who}") }
  if in_brief(ended) is some(who) { items.push("Line ended: {who}") }
  if items.is_empty() { none } else { items.join(" · ") }
}

// How many founders are everybody's ancestor, and how many are nobody's.
data Totals { universal: Size, ended: Size }

fn Totals.of(world: World) -> Totals {
  claim result.universal == range_list(0, population).count(who => has_fate(world, who, :universal))
  claim result.ended == range_list(0, population).count(who => has_fate(world, who, :ended))

  Totals {
    universal: world.lines.count(family => family.fate == :universal),
    ended: world.lines.count(family => family.fate == :ended),
  }
}

// One line about all of the founders: what has just happened to them, or else where they stand.
pub fn bulletin(world: World) -> Text {
  if latest(newly_decided(world, :universal), newly_decided(world, :ended)) is some(text) {
    return text
  }

  Totals { universal, ended } = Totals.of(world)
  if universal + ended == population {
    "Everyone now has the very same ancestors: {universal} of the {population} founders."
  } else {
    "Of {population} founders' lines, {universal} reached everyone and {ended} ended."
  }
}
