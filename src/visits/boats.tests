// Sending a boat with b.
import ../islands
import ../palette { bold }
import ./parts { adun }
import ./visit { Visit, left, right }

// The column of the person aboard a boat that's just off each shore, at 80 by 24.
const west_of_kesi = 34
const east_of_kesi = 47
const west_of_dunu = 50
const east_of_dunu = 62

// The column of each boat with a carrier aboard, at 80 by 24, and the boat as it's drawn.
fn Visit.pink_boats(edit self) -> List<(Int, Text)> {
  screen = @cells()
  aboard = screen.with_marks("◆").filter(one => one.style == bold(palette.pink, palette.deep_water))
  aboard.map(one => {
    is_eastward = screen.at(one.column + 1, one.row).mark == '»'
    expect is_eastward or screen.at(one.column - 1, one.row).mark == '«'
    (one.column, if is_eastward { Text("◆»") } else { Text("«◆") })
  })
}

fn Visit.mark_at(edit self, cell: (Int, Int)) -> Char { @cells().at(cell.0, cell.1).mark }

test "b puts the founder in a boat at once, and their children are born on the next island" {
  var visit = Visit.new(seed: 5, keys: "b")
  expect visit.pink_boats() == [(west_of_dunu, "«◆")] and visit.family() == [0, 0, 0, 0, 0]
  expect visit.says("Generation 0 ") and visit.says("Space play")
  visit.press("n")
  expect visit.family() == [0, 0, 2, 0, 0] and visit.has_bars(2, 2) and visit.says("sailed 6 of")
  visit.press("t")
  expect visit.says("and 1 boat.") and visit.says("Boat: Dunu to Kesi in generation 0.")
}

test "B sends the first descendant on the shore, and whoever was going that way stays at home" {
  var visit = Visit.new(seed: 5, keys: "nn")
  expect visit.mark_at((58, 5)) == '◆' and visit.after("n").says("sailed 14 of")
  expect visit.says("The family lives on 1 island. Press b to send a boat.")
  visit.press("B")
  expect visit.says("The family lives on 1 island.") and not visit.offers_b()
  expect visit.mark_at((58, 5)) == ' ' and visit.pink_boats() == [(west_of_dunu, "«◆")]
  visit.press("n")
  expect visit.family() == [0, 0, 4, 3, 0] and visit.has_bars(7, 6) and visit.says("sailed 14 of")
}

test "a sailor who was going to sail the other way gives that up" {
  var visit = Visit.new(seed: 15, keys: "n")
  expect visit.exhibit.world.living.voyages.has(islands.Voyage { traveler: 71, to: 3 })
  expect visit.mark_at((44, 5)) == '◆'
  visit.press("b")
  expect visit.mark_at((44, 5)) == ' ' and visit.pink_boats() == [(west_of_kesi, "«◆")]
  visit.press("n")
  expect visit.says("Adi of Kesi") and visit.family() == [0, 3, 6, 0, 0]
  expect visit.has_bars(9, 7) and visit.says("sailed 4 of")
}

test "a sailor may have no children" {
  var visit = Visit.new(seed: 5, keys: "nnnnbn")
  expect visit.family() == [0, 0, 0, 21, 4] and visit.says("sailed 25 of")
  expect visit.says("The family lives on 2 islands. Press b to send a boat.")
}

test "a boat sails on if another founder is chosen, and no second one is sent" {
  expect Visit.new(seed: 5, keys: "b{right}b{left}n").text()
    == Visit.new(seed: 5, keys: "bn").text()
}

test "a boat in each generation takes the family to every island" {
  var visit = Visit.new(seed: 5, keys: "bn".repeat(9))
  expect visit.family() == [20, 24, 5, 6, 1] and visit.says("sailed 45 of")
  expect visit.says("The family lives on every island, but its founder's genes are gone.")
  expect not visit.offers_b()
}

test "the longest banner that offers b is whole" {
  var visit = Visit.new(seed: 5, keys: "1234" + "n".repeat(60) + "1234bn")
  expect visit.family().map(count => count > 0) == [false, false, true, true, true]
  expect visit.detail()
    == "The family lives on 3 islands, but its founder's genes are gone. b sends a boat."
}

test "while it plays, b leaves the clock alone, and the boat lands as the generation ends" {
  wait = each(0s, 400ms, 1s, 2400ms)
  var visit = Visit.new(seed: 5, keys: " ")
  visit.wait(wait)
  visit.press("b")
  expect visit.pink_boats().size == 1 and visit.says("Space pause")
  visit.wait(2400ms - wait)
  expect visit.pink_boats() == [(east_of_kesi, "«◆")] and visit.says("Generation 0 ")
  visit.wait(100ms)
  expect visit.family() == [0, 0, 2, 0, 0] and visit.says("sailed 6 of")
}

test "neither everybody's ancestor nor a family that has ended sends anybody" {
  var visit = Visit.new(seed: 5, keys: "n".repeat(17) + "b")
  expect visit.says("Adun of Dunu is everybody's ancestor")
  visit.press(right.repeat(3) + "b")
  expect visit.says("The line of Gilun of Dunu has ended")
    and visit.exhibit.world.living.sent is none
  visit.press(left.repeat(3) + "n".repeat(13))
  expect visit.says("Their genes live on in 8 people.") and visit.says("sailed 119 of")
}

test "b takes the other crossing if one is closed, and sends nobody if both are" {
  expect Visit.new(seed: 5, keys: "3b").pink_boats() == [(east_of_dunu, "◆»")]
  expect Visit.new(seed: 5, keys: "34b34nnn").text() == Visit.new(seed: 5, keys: "nnn").text()

  // A b that sent nobody hasn't used up the generation's boat.
  expect Visit.new(seed: 5, keys: "34b3b").pink_boats() == [(west_of_dunu, "«◆")]
}

test "closing its sea turns a sent boat back, until the sea is opened again" {
  var visit = Visit.new(seed: 5, keys: "b3b")
  expect visit.pink_boats().is_empty() and visit.family() == [0, 0, 0, 1, 0]
  expect visit.after("n").family()[2] == 0
  expect visit.after("3n").text() == Visit.new(seed: 5, keys: "bn").text()
}

test "when a sent boat is turned back, its sailor's own voyage stays given up" {
  var sent = Visit.new(seed: 15, keys: "nb2n"), unsent = Visit.new(seed: 15, keys: "n2n")
  expect sent.says("Adi of Kesi") and sent.family() == [0, 0, 10, 0, 0]
  expect sent.has_bars(10, 9) and sent.says("sailed 3 of 240")
  expect unsent.family().map(count => count > 0) == [false, false, true, true, false]
  expect unsent.has_bars(7, 7) and unsent.says("sailed 4 of 240")
}

test "on an open page, b only closes it" {
  var visit = Visit.new(seed: 5, keys: "?btbn")
  expect visit.family() == [0, 0, 0, 2, 0] and visit.says("sailed 5 of")
}

test "a trace brings a sent boat's sailor home, and they sail on when it closes" {
  var visit = Visit.new(seed: 5, keys: "bt")
  expect visit.highlight() == adun and visit.pink_boats().is_empty()
  visit.press("x")
  expect visit.pink_boats() == [(west_of_dunu, "«◆")]
}
