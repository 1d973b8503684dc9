// How a living person is related to the chosen founder.
import extra/tui { Color }
import ./genome { Founder }
import ./palette
import ./person { Person }

// Each kind of person has a shape too, for those who can't tell the colors.
// With 16 colors, a dull green becomes the green of the grass, so the unrelated are gray.
pub table Kinship | mark: Str | color: Color {
  unrelated       | "○"       | :numbered(145)
  descendant      | "●"       | palette.gold
  carrier         | "◆"       | palette.pink
}

pub fn Kinship.of(someone: Person, founder: Founder) -> Kinship {
  claim (result == :carrier) == someone.genome.has_piece_of(founder)
  claim (result != :unrelated) == someone.ancestors[founder]

  if someone.carries(founder) { return :carrier }
  if someone.descends_from(founder) { :descendant } else { :unrelated }
}
