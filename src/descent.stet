// Finds the line of descent to show from a founder to a living person.
import ./generation { Generation, follows }
import ./genome { Founder, is_in_strand }
import ./islands { Island, Place, all_open, island_of, population }
import ./pedigree { Pedigree }

// Somebody on a line of descent. A line has one for each generation, from the founder's on.
pub data Member { place: Place, is_carrier: Bool }

pub fn Member.birthplace(self) -> Island { island_of(@place) }

// The generations of those who sailed: each has a child on the line who was born on another island.
pub fn sailors(line: [Member]) -> List<Size> {
  var found = List<Size>()
  for number in 1..line.size {
    if line[number].birthplace() != line[number - 1].birthplace() { found.push(number - 1) }
  }

  found
}

// What a line is judged by: its boats, and the generation of its last carrier.
data Score { boats: Size, last_carrier: Size }

fn Score.beats(self, rival: Score) -> Bool {
  @boats < rival.boats or (@boats == rival.boats and @last_carrier > rival.last_carrier)
}

// The score of the best line to each descendant in a generation. Other people's are never read.
type Scores = [Score; population]

// The score of the best line to a parent, with any boat that took them to their child's island.
fn score_through(parent: Place, child: Place, scores: Scores) -> Score {
  score = scores[parent]
  if island_of(parent) == island_of(child) {
    score
  } else {
    Score { ..score, boats: score.boats + 1 }
  }
}

// Whether this is a parent of the child in that place, and gave them some of the founder's pieces.
spec fn gave_pieces(parent: Place, young: Generation, place: Place, founder: Founder) -> Bool {
  (couple, genome) = (young.parents[place], young.people[place].genome)
  (parent == couple.one and any piece in genome.first { piece.founder == founder })
    or (parent == couple.other and any piece in genome.second { piece.founder == founder })
}

// Whether a parent may come just before the child in that place, on a line from the founder.
spec fn can_precede(
  parent: Place,
  elders: Generation,
  young: Generation,
  place: Place,
  founder: Founder,
) -> Bool {
  (parent == young.parents[place].one or parent == young.parents[place].other)
    and elders.people[parent].ancestors[founder]
    and if young.people[place].genome.has_piece_of(founder) {
      elders.people[parent].genome.has_piece_of(founder)
        and gave_pieces(parent, young, place, founder)
    }
}

// The parent who comes before a descendant on their best line. `scores` are those of the elders.
fn best_parent(
  young: Generation,
  elders: Generation,
  scores: Scores,
  place: Place,
  founder: Founder,
) -> Place {
  proved require follows(young, elders, all_open) and young.people[place].ancestors[founder]
  claim can_precede(result, elders, young, place, founder)

  (couple, child) = (young.parents[place], young.people[place])
  (can_be_one, can_be_other) = if child.carries(founder) {
    (is_in_strand(founder, child.genome.first), is_in_strand(founder, child.genome.second))
  } else {
    (
      elders.people[couple.one].descends_from(founder),
      elders.people[couple.other].descends_from(founder),
    )
  }

  is_other_better =
    score_through(couple.other, place, scores).beats(score_through(couple.one, place, scores))
  if can_be_one and not (can_be_other and is_other_better) { couple.one } else { couple.other }
}

// The scores of each generation in turn. A best line is always a parent's best line and one more
// step, so a generation's scores follow from those of the one before.
fn score_generations(pedigree: Pedigree, founder: Founder) -> List<Scores> {
  generations = pedigree.generations
  var all_scores: List<Scores> = [[Score { boats: 0, last_carrier: 0 }; population]]
  for number in 1..generations.size {
    (young, elders, before) = (generations[number], generations[number - 1], all_scores[number - 1])
    var scores = before
    for place, child in young.people {
      if not child.descends_from(founder) { continue }
      parent = best_parent(young, elders, before, place, founder)
      scores[place] = score_through(parent, place, before)
      if child.carries(founder) { scores[place].last_carrier = number }
    }

    all_scores.push(scores)
  }

  all_scores
}

// The line from a founder to the living person in this place. Of those on which each carrier got
// pieces from the person before, it has the fewest boats, and then the latest last carrier.
pub fn find(pedigree: Pedigree, founder: Founder, place: Place) -> List<Member>? {
  spec past = pedigree.generations

  // There's a line exactly for a descendant, and it's real.
  claim (result is not none) == pedigree.living().people[place].ancestors[founder]
  claim if result is some(line) {
    line.size == past.size
      and line[0].place == founder
      and line[line.size - 1].place == place
      and every number in 1..line.size {
        couple = past[number].parents[line[number].place]
        line[number - 1].place == couple.one or line[number - 1].place == couple.other
      }
  }

  // Everyone on it is a descendant, and is marked as a carrier exactly if they are one.
  claim if result is some(line) {
    every number in 0..line.size {
      someone = past[number].people[line[number].place]
      someone.ancestors[founder] and line[number].is_carrier == someone.genome.has_piece_of(founder)
    }
  }

  // The founder's pieces came down this very line, so pink never follows gold.
  claim if result is some(line) {
    line[0].is_carrier and every number in 1..line.size {
      if line[number].is_carrier {
        line[number - 1].is_carrier
          and gave_pieces(line[number - 1].place, past[number], line[number].place, founder)
      }
    }
  }

  if not pedigree.living().people[place].descends_from(founder) { return none }

  generations = pedigree.generations
  all_scores = score_generations(pedigree, founder)
  is_carrier = pedigree.living().people[place].carries(founder)
  var line = List.filled(generations.size, Member { place, is_carrier })
  for number in reverse 1..generations.size {
    invariant every done in number - 1..line.size {
      someone = past[done].people[line[done].place]
      someone.ancestors[founder] and line[done].is_carrier == someone.genome.has_piece_of(founder)
    }

    invariant every done in number..line.size {
      can_precede(line[done - 1].place, past[done - 1], past[done], line[done].place, founder)
    }

    (young, elders) = (generations[number], generations[number - 1])
    parent = best_parent(young, elders, all_scores[number - 1], line[number].place, founder)
    line[number - 1] = Member { place: parent, is_carrier: elders.people[parent].carries(founder) }
  }

  line
}
