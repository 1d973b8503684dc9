// Invented names. A founder's name ends in their island's own way, so no two are alike.
import ./genome { Founder }
import ./islands { Island, island_count, island_of, island_size }

const island_names: [Str; island_count] = ["Aru", "Bolo", "Kesi", "Dunu", "Eleth"]
const endings: [Str; island_count] = ["a", "o", "i", "un", "eth"]

const stems: List<Text> = ("Ad Bel Cor Dal Em Far Gil Hal Is Jor Kal Lum Mir Nen Or Pel Quil Ren Sor Tam Ul Var Yar Zan").words()
  .map(word => Text(word))

pub fn island(which: Island) -> Text { island_names[which] }

pub fn founder(who: Founder) -> Text { stems[who % island_size] + endings[island_of(who)] }

pub fn founder_in_full(who: Founder) -> Text { "{founder(who)} of {island(island_of(who))}" }

test "no two founders have the same name" {
  expect Set.of(List.filled_by(islands.population, who => founder(who))).size == islands.population
  expect founder_in_full(60) == "Miri of Kesi"
}
