// How a founder's family stands, which both the roll and the banner show.
import extra/tui { Color }
import ./genome { Founder }
import ./palette
import ./world { World }

// The mark, color and meaning are those on the roll.
pub table Standing | mark: Str | color: Color  | meaning: Str {
  spreading        | "•"       | palette.white | "spreading"
  ended            | "×"       | palette.gray  | "ended"
  universal        | "♦"       | palette.pink  | "everybody's ancestor"
  ghost            | "☼"       | palette.gold  | "ancestor of all, no genes"
}

pub fn Standing.of(world: World, founder: Founder) -> Standing {
  spec people = world.living.people
  claim (result is :universal | :ghost) == (every someone in people { someone.ancestors[founder] })
  claim (result == :ended) == (every someone in people { not someone.ancestors[founder] })
  claim (result == :ghost) == (every someone in people {
    someone.ancestors[founder] and not someone.genome.has_piece_of(founder)
  })

  family = world.families[founder]
  match family.fate {
    :spreading => :spreading
    :ended => :ended
    :universal => if family.is_ghost() { :ghost } else { :universal }
  }
}
