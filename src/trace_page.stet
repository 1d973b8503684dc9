// What's shown below the map while a living person is traced back to the chosen founder.
import extra/term_ui as ui
import ./descent { Member }
import ./genome { Founder }
import ./islands { Place, population }
import ./kinship { Kinship }
import ./lanes
import ./names
import ./palette { bold, ink }
import ./pedigree { last_traceable }
import ./person { Person }
import ./world { World }

pub fn show(world: World, founder: Founder, place: Place) {
  past = world.pedigree else panic("App has a trace open only while there's a pedigree")
  someone = world.living.people[place]
  name = names.founder_in_full(founder)
  line = descent.find(past, founder, place)
    else return heading(someone, founder, "This person doesn't descend from {name}.")

  who = if line.size == 1 {
    "This is the founder, {name}"
  } else {
    "This person descends from {name}"
  }

  heading(someone, founder, "{who}: {length_of(line)}.")
  ui.canvas((edit frame) => lanes.draw(edit frame, line, founder))
}

fn length_of(line: [Member]) -> Text {
  count = descent.sailors(line).size
  boats = if count == 0 { "no boats" } else { count.with_noun("boat", "boats") }
  "{(line.size - 1).with_noun("generation", "generations")} and {boats}"
}

pub fn show_too_long() {
  ui.spacer()
  ui.label("This history is too long to trace.", style: bold(palette.white), align: :center)
  ui.label("Tracing works up to generation {last_traceable}.", align: :center)
  ui.label("To trace again, close this message, and then start over with r.", align: :center)
  ui.spacer()
}

// How many founders somebody descends from, and how many of those they carry genes of.
data Ancestry { founders: Size, carried: Size }

fn Ancestry.of(someone: Person) -> Ancestry {
  claim result.founders == range_list(0, population).count(who => someone.ancestors[who])
  claim result.carried == range_list(0, population).count(who => someone.genome.has_piece_of(who))
  claim result.carried <= result.founders

  var founders: Size = 0, carried: Size = 0
  for founder in 0..population {
    if someone.descends_from(founder) { founders += 1 }
    if someone.carries(founder) { carried += 1 }
  }

  Ancestry { founders, carried }
}

// The headline follows the person's mark, which is in brackets as it is on the map.
fn heading(someone: Person, founder: Founder, headline: Str) {
  kin = Kinship.of(someone, founder)
  Ancestry { founders, carried } = Ancestry.of(someone)
  ui.column(style: ink(palette.white, palette.slate), () => {
    ui.row(() => {
      ui.spacer()
      ui.label("[", style: bold(palette.white, palette.slate))
      ui.label(kin.mark, style: ink(kin.color, palette.slate))
      ui.label("] {headline}", style: bold(palette.white, palette.slate))
      ui.spacer()
    })

    ancestors = founders.with_noun("founder", "founders")
    ui.label("They descend from {ancestors}, and carry genes of {carried}.", align: :center)
  })
}
