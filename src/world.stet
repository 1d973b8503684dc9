// The islands as time passes: who's alive, which seas are open, and how each founder's line stands.
import random { Rng }
import ./generation { Generation, follows }
import ./islands { Crossing, Seas, population }
import ./line { Line, is_true_fate, is_true_tally }

pub type World {
  // The founders are generation 0.
  pub readonly number: Size,
  pub readonly living: Generation,
  pub readonly seas: Seas,
  // A line for each founder. All are kept, so a visitor can choose another founder at any time.
  pub readonly lines: List<Line>,
  // How many people have ever moved to another island.
  pub readonly travelers: Size,
  rng: Rng,
}
  claim @lines.size == population
  // A line is universal just when everyone alive descends from it, and ended just when nobody does.
  claim every founder in 0..population {
    is_true_fate(@lines[founder].fate, founder, @living.people)
  }
  // The counts that are kept for each line are never stale.
  claim every founder in 0..population {
    is_true_tally(@lines[founder].tally, founder, @living.people)
  }

pub fn World.new(seed: u64) -> World {
  var rng = random.new(seed)
  living = Generation.founders(edit rng)
  var lines = List.filled(population, Line.new())
  for founder in 0..population { lines[founder].record(founder, living.people, 0) }
  World { number: 0, living, seas: islands.all_open, lines, travelers: 0, rng }
}

pub fn World.toggle(edit self, crossing: Crossing) { @seas[crossing] = not @seas[crossing] }

pub fn World.advance(edit self) {
  claim follows(@living, old @living, old @seas)
  claim @number == old @number + 1

  // An announcement is never taken back.
  claim every founder in 0..population {
    before = (old @lines)[founder]
    if before.fate != :undecided {
      @lines[founder].fate == before.fate and @lines[founder].since == before.since
    }
  }

  @travelers += @living.voyages.count(voyage => @seas[voyage.crossing()])
  @living = @living.next(@seas, edit @rng)
  @number += 1
  for founder in 0..population { @lines[founder].record(founder, @living.people, @number) }
}
