// A key that the screen asks for does what the screen says.
import ../islands
import ./steps { Step, take_step }
import ./visit { Visit, right }

// In a window this tall, the explanation leaves all of the banner in view.
pub const tall = (80, 52)

// Tries each key that the screen asks for, on a copy of the visit.
pub fn follow_instructions(edit visit: Visit) {
  text = visit.text()
  for (words, plays) in [("press Space", true), ("Space play", true), ("Space pause", false)] {
    if not text.contains(words) { continue }
    expect visit.after(" ").exhibit.is_running == plays
  }

  for crossing in 0..islands.crossing_count {
    if not text.contains("Press {crossing + 1} to open it") { continue }
    expect visit.after("{crossing + 1}").exhibit.world.seas[crossing]
  }

  if visit.offers_b() {
    expect visit.exhibit.world.living.sent is none
      and visit.after("b").exhibit.world.living.sent is not none
  }

  if ["arrow keys", "Choose another", "←↑↓→ founder"].any(words => text.contains(words)) {
    expect visit.after(right).exhibit.chosen != visit.exhibit.chosen
  }

  if text.contains("1-4 seas") {
    expect visit.after("1").exhibit.world.seas != visit.exhibit.world.seas
  }

  if text.contains("n next") {
    expect visit.after("n").exhibit.world.number > visit.exhibit.world.number
  }

  if text.contains("? about") { expect visit.after("?").exhibit.page == :explanation }
  if text.contains("Any key closes") { expect visit.after("n").exhibit.page is none }
  if text.contains("t trace") { expect visit.after("t").exhibit.highlighted() is not none }
  if text.contains("closes the trace") { expect visit.after("x").exhibit.page is none }
  if text.contains("q quit") or text.contains("q to quit") {
    expect visit.after("q").session.has_quit()
  }
}

test "whatever came before, a key that the screen asks for does what it says" (
  is_tall: Bool,
  steps: [Step; 10],
) {
  set_time_limit(120s)
  var visit = Visit.new(size: if is_tall { tall } else { (80, 24) })
  for step in steps {
    take_step(edit visit, step)
    follow_instructions(edit visit)
  }
}
