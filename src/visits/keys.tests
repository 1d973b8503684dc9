// The keys that choose a founder, play, step, close a sea and start over.
import ../islands
import ./visit { Visit, down, left, right, up }

test "each arrow chooses the founder on that side" {
  (key, name) = each((left, "Kali"), (right, "Ori"), (up, "Neni"), (down, "Neni"))
  var visit = Visit.new()
  visit.exhibit.chosen = 60
  visit.press(key)
  expect visit.says("Will {name} of Kesi become everybody's ancestor?")
}

test "the arrows choose a founder at any time, and don't change history" {
  var visit = Visit.new(), untouched = Visit.new()
  visit.exhibit.chosen = 0
  visit.press(right + down)
  expect visit.says("Dala of Aru")
  visit.press("nnn" + left + left)
  expect visit.says("Zaneth of Eleth")
  untouched.press("NNN")
  expect visit.exhibit.world.living.parents == untouched.exhibit.world.living.parents
}

test "Space and Enter play and pause, and the bottom line says which they'll do" {
  key = each(" ", "\r")
  var visit = Visit.new()
  expect visit.key_line()
    == "←↑↓→ founder  1-4 seas  Space play   n next  r restart  t trace  ? about  q quit"
  visit.press(key)
  expect visit.exhibit.is_running and visit.says("Space pause")
  visit.press(key)
  expect not visit.exhibit.is_running and visit.says("Space play")
}

test "time stands still before Space, and after a second Space" {
  var visit = Visit.new()
  visit.wait(3s)
  expect visit.exhibit.world.number == 0
  visit.press(" ")
  visit.wait(3s)
  visit.press(" ")
  visit.wait(3s)
  expect visit.exhibit.world.number == 1
}

test "a generation passes every two and a half seconds" {
  var visit = Visit.new(keys: " ")
  visit.wait(2400ms)
  expect visit.says("Generation 0 · year 0")
  visit.wait(100ms)
  expect visit.says("Generation 1 · year 25")
}

test "n gives the next generation its full time, and r opens every sea" {
  var visit = Visit.new(keys: " 13")
  visit.wait(2s)
  visit.press("n")
  visit.wait(2400ms)
  expect visit.exhibit.world.number == 1
  visit.press("R")
  expect visit.exhibit.world.number == 0 and visit.exhibit.world.seas == islands.all_open
}

test "a digit closes its own crossing, and opens it again" {
  crossing = each(0..4)
  var visit = Visit.new(), expected = islands.all_open
  expected[crossing] = false
  visit.press("{crossing + 1}")
  expect visit.exhibit.world.seas == expected and visit.says("{crossing + 1} closed")
  visit.press("{crossing + 1}")
  expect visit.exhibit.world.seas == islands.all_open and not visit.says("closed")
}

test "r starts a different world, which waits" {
  var visit = Visit.new(keys: " n")
  parents = copy visit.exhibit.world.living.parents
  visit.press("r")
  expect visit.exhibit.world.number == 0 and not visit.exhibit.is_running
  visit.press("n")
  expect visit.exhibit.world.living.parents != parents
}
