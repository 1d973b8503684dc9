// The islands as time passes: who's alive, which seas are open, and how each family stands.
import random { Rng }
import ./boat
import ./generation { Generation, follows }
import ./genome { Founder }
import ./islands { Crossing, Seas, Voyage, crossing_count, population }
import ./family { Family, is_true_fate, is_true_tally }
import ./pedigree { Pedigree }

pub type World {
  // The founders are generation 0.
  pub readonly number: Size,
  pub readonly living: Frozen<Generation>,
  // Every generation so far. It's dropped once the history is too long to trace.
  pub readonly pedigree: Pedigree?,
  pub readonly seas: Seas,
  // A family for each founder. All are kept, so a visitor can choose another founder at any time.
  pub readonly families: List<Family>,
  // How many people have ever moved to another island.
  pub readonly travelers: Size,
  rng: Rng,
}
  claim @families.size == population
  // A family is universal just when everyone alive descends from it, and ended just when nobody
  // does.
  claim every founder in 0..population {
    is_true_fate(@families[founder].fate, founder, @living.people)
  }
  // The counts that are kept for each family are never stale.
  claim every founder in 0..population {
    is_true_tally(@families[founder].tally, founder, @living.people)
  }
  // A founder's genes are dated as lost just when nobody carries them, so they never come back.
  claim every family in @families {
    (family.genes_lost_in is none) == (family.tally.carriers > 0)
  }
  // The pedigree is kept for just 200 generations, and ends with the people who are alive.
  // The 200 is written out on purpose, so that a slip in `last_traceable` fails the proof.
  claim (@pedigree is not none) == (@number <= 200)
  claim if @pedigree is some(kept) {
    kept.generations.size == @number + 1 and identical(kept.living(), @living.value)
  }

pub fn World.new(seed: u64) -> World {
  claim result.number == 0 and result.travelers == 0
  claim every is_open in result.seas { is_open }
  claim every family in result.families {
    family.fate == :spreading and family.genes_lost_in is none
  }

  claim every place in 0..population {
    every founder in 0..population {
      result.living.people[place].ancestors[founder] == (founder == place)
    }
  }

  var rng = random.new(seed)
  living = Frozen.of(Generation.founders(edit rng))
  families = List.filled_by(population, founder => Family.new(founder, living.people))
  World {
    number: 0,
    living,
    pedigree: Pedigree.new(living),
    seas: islands.all_open,
    families,
    travelers: 0,
    rng,
  }
}

pub fn World.toggle(edit self, crossing: Crossing) {
  claim every sea in 0..crossing_count { (@seas[sea] != (old @seas)[sea]) == (sea == crossing) }
  claim identical(self, World { ..old self, seas: @seas })

  @seas[crossing] = not @seas[crossing]
}

// The boat that a visitor could send now for this founder. Each generation has only one.
pub fn World.boat_for(self, founder: Founder) -> Voyage? {
  claim (result is not none)
    == (@living.sent is none and any crossing in 0..crossing_count {
      boat.leads_onward(crossing, founder, @living.people, @seas)
    })

  if @living.sent is none { boat.choose(@living.people, founder, @seas) } else { none }
}

pub fn World.send_boat(edit self, founder: Founder) {
  spec offered = (old self).boat_for(founder)
  claim if offered is none { identical(self, old self) } else { @living.sent == offered }

  // Nobody is born, no sea is opened, and nothing is drawn from the seed.
  claim identical(self, World { ..old self, living: @living, pedigree: @pedigree })
  claim identical(@living.people, old @living.people)

  // Nobody's place in the family tree is rewritten.
  claim if @pedigree is some(now) and (old @pedigree) is some(before) {
    every number in 0..before.generations.size {
      identical(now.generations[number].people, before.generations[number].people)
        and now.generations[number].parents == before.generations[number].parents
    }
  }

  voyage = @boat_for(founder) else return
  @living.edit_value(living => living.send(voyage))
  if edit @pedigree is some(kept) { kept.revise_living(@living) }
}

pub fn World.advance(edit self) {
  claim follows(@living, old @living, old @seas)
  claim @number == old @number + 1 and @seas == old @seas

  // The past is never rewritten.
  claim if @pedigree is some(now) and (old @pedigree) is some(before) {
    every number in 0..before.generations.size {
      identical(now.generations[number], before.generations[number])
    }
  }

  // An announcement is never taken back.
  claim every founder in 0..population {
    before = (old @families)[founder]
    if before.fate != :spreading {
      @families[founder].fate == before.fate and @families[founder].since == before.since
    }
  }

  // What happens to a family is dated in the generation that it happens, and keeps that date.
  claim every founder in 0..population {
    (before, after) = ((old @families)[founder], @families[founder])
    (if after.fate != before.fate { after.since == @number })
      and if after.genes_lost_in != before.genes_lost_in {
        before.genes_lost_in is none and after.genes_lost_in == some(@number)
      }
  }

  @travelers += @living.voyages.count(voyage => @seas[voyage.crossing()])
  @living = Frozen.of(@living.next(@seas, edit @rng))
  if @pedigree.take() is some(kept) { @pedigree = kept.extended(@living) }
  @number += 1
  prove every founder in 0..population {
    if @families[founder].tally.carriers == 0 {
      @living.people.count(someone => someone.genome.has_piece_of(founder)) == 0
    }
  }

  for founder in 0..population { @families[founder].record(founder, @living.people, @number) }
}
