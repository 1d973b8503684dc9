// The line of news, which is about all of the founders.
import ./genome { Founder }
import ./islands { population }
import ./family { Fate, is_true_fate }
import ./names
import ./world { World }

spec fn has_fate(world: World, founder: Int, fate: Fate) -> Bool {
  0 <= founder < population and is_true_fate(fate, founder, world.living.people)
}

spec fn is_news(world: World, founder: Int, fate: Fate) -> Bool {
  has_fate(world, founder, fate) and world.families[founder].since == world.number
}

// The founders who met this fate in the living generation.
fn newly_decided(world: World, fate: Fate) -> List<Founder> {
  claim result == range_list(0, population).filter(who => is_news(world, who, fate))

  var founders = List<Founder>()
  for founder in 0..population {
    invariant founders == range_list(0, founder).filter(who => is_news(world, who, fate))

    family = world.families[founder]
    if family.fate == fate and family.since == world.number { founders.push(founder) }
  }

  founders
}

// Names the first of these founders, if there are any, and counts the rest.
fn in_brief(founders: [Founder]) -> Text? {
  first = names.founder(try founders.first())
  if founders.size == 1 { first } else { "{first} +{founders.size - 1} more" }
}

fn latest(universal: [Founder], ended: [Founder]) -> Text? {
  var items = List<Text>()
  if in_brief(universal) is some(who) { items.push("Now everybody's ancestor: {who}") }
  if in_brief(ended) is some(who) { items.push("Line ended: {who}") }
  if items.is_empty() { none } else { items.join(" · ") }
}

// How many founders are everybody's ancestor, and how many are nobody's.
data Totals { universal: Size, ended: Size }

fn Totals.of(world: World) -> Totals {
  claim result.universal == range_list(0, population).count(who => has_fate(world, who, :universal))
  claim result.ended == range_list(0, population).count(who => has_fate(world, who, :ended))

  Totals {
    universal: world.families.count(family => family.fate == :universal),
    ended: world.families.count(family => family.fate == :ended),
  }
}

// One line about all of the founders: what has just happened to them, or else where they stand.
pub fn bulletin(world: World) -> Text {
  if latest(newly_decided(world, :universal), newly_decided(world, :ended)) is some(text) {
    return text
  }

  Totals { universal, ended } = Totals.of(world)
  if universal + ended == population {
    "Everyone now has the very same ancestors: {universal} of the {population} founders."
  } else {
    "Of {population} founders' lines, {universal} reached everyone and {ended} ended."
  }
}
