// The banner, whose two lines announce how the chosen founder's family stands.
import ./barrier
import ./genome { Founder }
import ./islands { island_count }
import ./names
import ./standing { Standing }
import ./whereabouts
import ./world { World }

pub data Banner { standing: Standing, headline: Text, detail: Text }

// The second line is the facts and then the request, which alone may ask for a key.
data Wording { headline: Text, facts: Text = "", request: Text = "" }

pub fn Banner.of(world: World, founder: Founder, is_running: Bool, has_page: Bool) -> Banner {
  claim result.standing == Standing.of(world, founder)

  standing = Standing.of(world, founder)
  name = names.founder_in_full(founder)
  family = world.families[founder]
  spread_date = "Reached everyone in generation {family.since}."
  question = "Will {name} become everybody's ancestor?"
  Wording { headline, facts, request } = match standing {
    :spreading if world.number == 0 and is_running => Wording {
      headline: question,
      facts: "The founders are pairing off.",
      request: "Choose another with the arrow keys at any time.",
    }
    :spreading if world.number == 0 => Wording {
      headline: question,
      request: "Choose a founder with the arrow keys, and press Space to find out.",
    }
    :spreading => progress(world, founder)
    :ended => Wording {
      headline: "The line of {name} has ended",
      facts: "Since generation {family.since}, nobody alive descends from them.",
      request: "Choose another founder.",
    }
    :universal => {
      carriers = family.tally.carriers.with_noun("person", "people")
      Wording {
        headline: "{name} is everybody's ancestor!",
        facts: "{spread_date} Their genes live on in {carriers}.",
      }
    }
    :ghost => {
      lost_in = family.genes_lost_in else panic("the loss is dated when the last carrier goes")
      Wording {
        headline: "{name} is everybody's ancestor, yet nobody carries their genes!",
        facts: "{spread_date} Last piece lost in generation {lost_in}.",
      }
    }
  }

  // While a page is open, a key would only close it.
  Banner { standing, headline, detail: if has_page { facts } else { "{facts} {request}".trim() } }
}

// What's said of a family that's still spreading.
fn progress(world: World, founder: Founder) -> Wording {
  following = "Following {names.founder_in_full(founder)}"
  has_lost_genes = world.families[founder].tally.carriers == 0
  homes = whereabouts.homes(world.living.people, founder)
  if barrier.find(world.seas, homes) is some(crossing) {
    // The second line has no room for the genes.
    return Wording {
      headline: if has_lost_genes { "{following}, whose genes are gone" } else { following },
      facts: "A closed sea holds the family back.",
      request: "Press {crossing + 1} to open it.",
    }
  }

  count = homes.count(is_there => is_there)
  extent = if count == island_count { "every island" } else { count.with_noun("island", "islands") }
  genes = if has_lost_genes { ", but its founder's genes are gone" } else { "" }
  Wording {
    headline: following,
    facts: "The family lives on {extent}{genes}.",
    request: boat_offer(world.boat_for(founder) is not none, has_lost_genes),
  }
}

// With the genes, even the shorter offer takes the line to all of 80 columns.
table boat_offer(can_send: Bool, has_lost_genes: Bool) -> Str {
  false | _     => ""
  true  | false => "Press b to send a boat."
  true  | true  => "b sends a boat."
}
