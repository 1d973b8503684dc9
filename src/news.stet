// What the display announces about the chosen founder, and about the others.
import ./genome { Founder }
import ./islands { Crossing, Island, crossing_count, island_count, island_size, population }
import ./line { Fate }
import ./names
import ./world { World }

pub type Announcement = just_founded | spreading | ended | universal | ghost

pub fn announcement(world: World, founder: Founder) -> Announcement {
  spec people = world.living.people
  claim (result is :universal | :ghost) == (every someone in people { someone.ancestors[founder] })
  claim (result == :ended) == (every someone in people { not someone.ancestors[founder] })
  claim (result == :ghost) == (every someone in people {
    someone.ancestors[founder] and not someone.genome.has_piece_of(founder)
  })

  family = world.lines[founder]
  match family.fate {
    :undecided => if world.number == 0 { :just_founded } else { :spreading }
    :ended => :ended
    :universal => if family.is_ghost() { :ghost } else { :universal }
  }
}

// The two lines of the banner.
pub data Banner { kind: Announcement, headline: Text, detail: Text }

pub fn banner(world: World, founder: Founder) -> Banner {
  kind = announcement(world, founder)
  name = names.founder_in_full(founder)
  family = world.lines[founder]
  reached = "Reached everyone in generation {family.since}."
  (headline, detail): (Text, Text) = match kind {
    :just_founded => (
      "Will {name} become everybody's ancestor?",
      "Choose a founder with the arrow keys, and press Space to find out.",
    )
    :spreading => ("Following {name}", progress(world, founder))
    :ended => (
      "The line of {name} has ended",
      "Since generation {family.since}, nobody alive descends from them. Choose another founder.",
    )
    :universal => (
      "{name} is everybody's ancestor!",
      "{reached} Their genes live on in {family.tally.carriers.with_noun("person", "people")}.",
    )
    :ghost => {
      lost_in = family.genes_lost_in else panic("the loss is dated when the last carrier goes")
      (
        "{name} is everybody's ancestor, yet nobody carries their genes!",
        "{reached} The last piece was lost in generation {lost_in}.",
      )
    }
  }

  Banner { kind, headline, detail }
}

fn is_reached(world: World, founder: Founder, island: Island) -> Bool {
  start = island * island_size
  world.living.people[start..start + island_size].any(someone => someone.descends_from(founder))
}

// A closed crossing that has descendants on one shore, and none anywhere beyond the other.
fn barrier(world: World, reached: [Bool]) -> Crossing? {
  for crossing in 0..crossing_count {
    (west, east) = (reached[..crossing + 1], reached[crossing + 1..])
    is_edge =
      (reached[crossing] and not east.has(true)) or (reached[crossing + 1] and not west.has(true))
    if is_edge and not world.seas[crossing] { return crossing }
  }

  none
}

fn progress(world: World, founder: Founder) -> Text {
  reached = List.filled_by(island_count, island => is_reached(world, founder, island))
  if barrier(world, reached) is some(crossing) {
    return "A closed sea holds the family back. Press {crossing + 1} to open it."
  }

  count = reached.count(is_there => is_there)
  extent = if count == island_count { "every island" } else { count.with_noun("island", "islands") }
  genes = if world.lines[founder].tally.carriers == 0 {
    ", but its founder's genes are gone"
  } else {
    ""
  }

  "The family lives on {extent}{genes}."
}

// Names the founders who met this fate in the living generation, if any did.
fn latest(world: World, fate: Fate) -> Text? {
  var founders = List<Founder>()
  for founder in 0..population {
    family = world.lines[founder]
    if family.fate == fate and family.since == world.number { founders.push(founder) }
  }

  first = names.founder(try founders.first())
  if founders.size == 1 { first } else { "{first} +{founders.size - 1} more" }
}

// One line about all of the founders: what has just happened to them, or else where they stand.
pub fn bulletin(world: World) -> Text {
  var items = List<Text>()
  if latest(world, :universal) is some(who) { items.push("Now everybody's ancestor: {who}") }
  if latest(world, :ended) is some(who) { items.push("Line ended: {who}") }
  if not items.is_empty() { return items.join(" · ") }

  universal = world.lines.count(family => family.fate == :universal)
  ended = world.lines.count(family => family.fate == :ended)
  if universal + ended == population {
    "Everyone now has the very same ancestors: {universal} of the {population} founders."
  } else {
    "Of {population} founders' lines, {universal} reached everyone and {ended} ended."
  }
}
