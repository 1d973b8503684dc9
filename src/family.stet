// What has become of one founder's family, which is all of their descendants. The screen calls it
// their line, but in the code a line of descent is one chain of parents, as a trace shows.
import ./genome { Founder }
import ./person { Person }

// How many living people descend from a founder, and how many of those carry any of their genes.
pub data Tally { descendants: Size, carriers: Size }

pub spec fn is_true_tally(tally: Tally, founder: Founder, people: [Person]) -> Bool {
  tally.descendants == people.count(someone => someone.ancestors[founder])
    and tally.carriers == people.count(someone => someone.genome.has_piece_of(founder))
}

pub fn Tally.of(founder: Founder, people: [Person]) -> Tally {
  claim is_true_tally(result, founder, people)
  claim result.carriers <= result.descendants

  var descendants: Size = 0, carriers: Size = 0
  for someone in people {
    if someone.descends_from(founder) { descendants += 1 }
    if someone.carries(founder) { carriers += 1 }
  }

  Tally { descendants, carriers }
}

pub type Fate = spreading | ended | universal

// Whether this is the truth about a founder, given everyone who's alive.
pub spec fn is_true_fate(fate: Fate, founder: Founder, people: [Person]) -> Bool {
  (fate == :universal) == (every someone in people { someone.ancestors[founder] })
    and (fate == :ended) == (every someone in people { not someone.ancestors[founder] })
}

// An exhibit runs all day, so older tallies are forgotten.
pub const max_history = 101

pub type Family {
  pub readonly tally: Tally = Tally { descendants: 1, carriers: 1 },
  // The tallies of the latest generations, up to and including the living one.
  pub readonly history: List<Tally> = [],
  pub readonly fate: Fate = :spreading,
  // The generation in which the family met its fate.
  pub readonly since: Size = 0,
  // The first generation in which nobody carried the founder's genes.
  pub readonly genes_lost_in: Size? = none,
}

// A family as it starts, among the founders of generation 0.
pub fn Family.new(founder: Founder, founders: [Person]) -> Family {
  var family = Family {}
  family.record(founder, founders, 0)
  family
}

// Brings the family up to date with the people of generation `number`.
pub fn Family.record(edit self, founder: Founder, people: [Person], number: Size) {
  require people.size > 0
  claim is_true_fate(@fate, founder, people)
  claim is_true_tally(@tally, founder, people)
  claim @since == if @fate == old @fate { old @since } else { number }
  claim @genes_lost_in
    == if @tally.carriers == 0 and (old @genes_lost_in) is none {
      some(number)
    } else {
      old @genes_lost_in
    }

  @tally = Tally.of(founder, people)
  @history.push(@tally)
  if @history.size > max_history { _ = @history.remove(0) }

  fate: Fate = if @tally.descendants == people.size {
    :universal
  } else if @tally.descendants == 0 {
    :ended
  } else {
    :spreading
  }

  if fate != @fate { (@fate, @since) = (fate, number) }
  if @tally.carriers == 0 and @genes_lost_in is none { @genes_lost_in = number }
}

// A ghost is an ancestor of everyone, whose genes nobody carries.
pub fn Family.is_ghost(self) -> Bool { @fate == :universal and @tally.carriers == 0 }
