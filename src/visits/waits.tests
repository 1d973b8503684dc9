// What the exhibit does when no key is pressed.
import ../app
import ./steps { Step, take_step }
import ./visit { Visit, right }

test "any key, even one that does nothing, shows that a visitor is there" {
  var visit = Visit.new()
  visit.wait(20s)
  visit.press("x")
  visit.wait(20s)
  expect not visit.exhibit.is_running
  visit.wait(10s)
  expect visit.exhibit.is_running
}

test "after n, it plays on a minute after the last key" {
  var visit = Visit.new(seed: 5, keys: "nnn")
  if each(false, true) {
    visit.wait(50s)
    visit.press(right)
  }

  visit.wait(55s)
  expect visit.says("Generation 3 ") and visit.says("Space play")
  visit.wait(10s)
  expect visit.says("Generation 5 ") and visit.says("Space pause")
}

test "an explanation that's left open closes after a minute, and the history plays" {
  var visit = Visit.new(seed: 5, keys: "?")
  visit.wait(55s)
  expect visit.says("What am I looking at?") and visit.says("Generation 0 ")
  visit.wait(10s)
  expect not visit.says("What am I looking at?") and visit.says("Space pause")
  visit.press(" ")
  expect visit.says("Generation 2 ") and visit.says("Space play")
}

test "a trace that's left open closes a minute after the last key, and the history plays" {
  var visit = Visit.new(seed: 5, is_in_gallery: true, keys: "nnnt")
  expect not visit.says("quit") and not visit.text().words().has("q")
  if each(false, true) {
    visit.wait(50s)
    visit.press(right)
  }

  visit.wait(55s)
  expect visit.says("Generation 3 ") and visit.says("closes the trace")
  visit.wait(10s)
  expect visit.says("Generation 5 ") and visit.says("Space pause")
}

// The clock is run without drawing, which would take most of the time.
test "however a visitor leaves it, time never stands still for over a minute" (steps: [Step; 6]) {
  set_time_limit(120s)
  var visit = Visit.new(), still_for = 0s
  for step in steps { take_step(edit visit, step) }

  // This goes past starting over, and the wait that follows it.
  for _ in 0..250s.ms() / app.tick.ms() {
    before = (visit.exhibit.world.number, visit.exhibit.age)
    visit.exhibit.on_tick()
    still_for += app.tick
    expect still_for <= 1m
    if (visit.exhibit.world.number, visit.exhibit.age) != before { still_for = 0s }
  }
}
