// The page that explains the exhibit.
import extra/term_ui as ui
import ./islands { island_count, population }
import ./kinship { Kinship }
import ./palette { ink }

pub fn show() {
  ui.overlay(:center, width: :fixed(74), () => {
    ui.column(style: ink(palette.white, palette.slate), () => {
      ui.panel("What am I looking at?", gap: 1, padding: (2, 0), () => explanation())
    })
  })
}

fn explanation() {
  ui.text(
    "{population} people live on {island_count} islands. They pair off and have children, and "
      + "now and then somebody sails next door. Follow a founder, and watch:"
  )
  ui.column(() => {
    legend(:carrier, "a descendant who carries a piece of the founder's chromosomes")
    legend(:descendant, "a descendant who carries none")
    legend(:unrelated, "not a descendant")
  })

  ui.text(
    "A child gets all of a parent's ancestors but only half of their genes, so a family can "
      + "spread while its founder's genes fade."
  )
  ui.text(
    "\"Genes left\" lights up the pieces of the founder's two pairs of chromosomes that anybody "
      + "still has. \"Top carrier\" shows them in the person who has the most. With our 23 pairs, "
      + "fading takes longer."
  )
  ui.text(
    "Close a sea with 1 to 4, and open it later. One boat can be enough, and b sends one of the "
      + "family to a new island. To see how it spread, use t to trace a living person back to the "
      + "founder."
  )
  ui.label("Press any key", style: ink(palette.gray, palette.slate), align: :center)
}

fn legend(kin: Kinship, meaning: Str) {
  ui.label("  {kin.mark} {meaning}", style: ink(kin.color, palette.slate))
}
