// What the banner says on the whole screen, as keys are pressed.
import ../islands
import ./visit { Visit }

test "once the first generation is under way, the banner no longer asks for Space" {
  var visit = Visit.new()
  expect visit.says("press Space")
  if each(true, false) { visit.press(" ") } else { visit.wait(30s) }
  expect visit.exhibit.is_running and not visit.says("press Space")
}

test "the screen announces a universal ancestor just when the map has nobody else" {
  var visit = Visit.new(), was_announced = false
  for _ in 0..40 {
    visit.press("n")
    was_announced = visit.says("is everybody's ancestor")
    expect was_announced == not visit.says("○")
  }

  expect was_announced
}

// The keys are drawn from those that the screen listens for, with some time after each.
test "whatever is pressed, the banner agrees with the map" (choices: [u8; 24]) {
  var visit = Visit.new(keys: "n".repeat(12))
  for choice in choices {
    events = visit.session.active_events()
    visit.session.send_event(events[choice % events.size])
    visit.wait(200ms)
    text = visit.text()
    if visit.exhibit.page is not none { continue }

    // The panel has one ● and one ◆ of its own.
    descendants = text.count("●") + text.count("◆") - 2
    expect text.contains("is everybody's ancestor") == (descendants == islands.population)
    expect text.contains("has ended") == (descendants == 0)
    expect not text.contains("…")
  }
}

test "the banner asks for a sea to be opened, and says that the genes are gone" {
  var visit = Visit.new(seed: 5, keys: "1234" + "n".repeat(60))
  expect visit.says("Following Adun of Dunu, whose genes are gone")
  expect visit.says("A closed sea holds the family back. Press 3 to open it.")
}

test "no sea is blamed in generation 0, and after that the westernmost is blamed first" {
  var visit = Visit.new(seed: 5, keys: "34")
  expect visit.headline() == "Will Adun of Dunu become everybody's ancestor?"
  expect not visit.says("closed sea")
  visit.press("n")
  expect visit.detail() == "A closed sea holds the family back. Press 3 to open it."
  visit.press("3")
  expect visit.detail() == "A closed sea holds the family back. Press 4 to open it."
}

test "a closed sea isn't blamed while the family can get to its far shore another way" {
  var visit = Visit.new(seed: 38, keys: "nnn1")
  expect visit.family().map(count => count > 0) == [true, false, true, false, false]
  expect visit.detail() == "The family lives on 2 islands. Press b to send a boat."
  visit.press("2")
  expect visit.detail() == "A closed sea holds the family back. Press 1 to open it."
}

test "a closed sea is blamed for shutting a family out of an island in its midst" {
  var visit = Visit.new(seed: 38, keys: "nnn12" + "n".repeat(12))
  expect visit.has_bars(96, 20)
  expect visit.detail() == "A closed sea holds the family back. Press 1 to open it."
  visit.press("2")
  expect visit.detail() == "The family lives on 4 islands. Press b to send a boat."
}
