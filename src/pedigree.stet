// Everyone who has lived, from the founders on, so that lines of descent can be traced.
import ./generation { Generation, follows }
import ./islands { all_open, population }

// An exhibit runs all day, so a history can be traced only up to this generation.
pub const last_traceable = 200

pub spec fn are_founders(first: Generation) -> Bool {
  every place in 0..population {
    every founder in 0..population { first.people[place].ancestors[founder] == (founder == place) }
  }
}

// The generations are frozen because term_ui copies the whole exhibit for every key and tick.
pub type Pedigree { pub readonly generations: List<Frozen<Generation>> }
  claim 1 <= @generations.size <= last_traceable + 1
  claim are_founders(@generations[0].value)
  claim every number in 1..@generations.size {
    follows(@generations[number].value, @generations[number - 1].value, all_open)
  }

pub fn Pedigree.new(founders: Frozen<Generation>) -> Pedigree {
  proved require are_founders(founders)

  Pedigree { generations: [founders] }
}

pub fn Pedigree.living(self) -> read Generation { @generations[@generations.size - 1].value }

// The pedigree with one more generation, or none if that would make it too long.
pub fn Pedigree.extended(take self, young: Frozen<Generation>) -> Pedigree? {
  proved require follows(young, @living(), all_open)

  if @generations.size > last_traceable { return none }
  @generations.push(young)
  self
}

// Replaces the living generation with the same people, who have other voyages.
pub fn Pedigree.revise_living(edit self, revised: Frozen<Generation>) {
  proved require identical(revised.people, @living().people)
  proved require revised.parents == @living().parents

  @generations[@generations.size - 1] = revised
}
