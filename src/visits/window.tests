// Windows of every size, including those that are too small.
import ../app
import ./visit { Visit }

test "a window that's too small says what it needs" {
  var visit = Visit.new(size: each((79, 24), (80, 23)))
  expect visit.says("at least 80 by 24")
}

test "a screen of any size can be drawn" (columns: u8, rows: u8) {
  var visit = Visit.new(size: (Int(columns), Int(rows)))
  expect visit.frame().rows == rows
}

test "from 38 rows up, the panel is double-spaced" {
  // These rows are counted from 1.
  (height, descendants, carriers, sailed) = each((37, 31, 32, 35), (38, 27, 29, 35))
  var visit = Visit.new(size: (80, height), seed: 5)
  expect visit.row(descendants - 1).starts_with("● Descendants")
  expect visit.row(carriers - 1).starts_with("◆ Carry genes")
  expect visit.row(sailed - 1).starts_with("» Have sailed")
}

test "a trace can be drawn in a window of any size, or else it closes" (columns: u8, rows: u8) {
  var visit = Visit.new(seed: 5, keys: "n".repeat(8) + "t")
  visit.resize((Int(columns), Int(rows)))
  visit.wait(app.tick)
  expect (visit.exhibit.page is not none) == (columns >= 80 and rows >= 24)
  expect visit.says("Boat: Dunu to Kesi in generation 7.") == (visit.exhibit.page is not none)
}

test "in a window that's too small, time goes on and q quits, even if a page was asked for" {
  (key, is_asked_first) = (each("?", "t"), each(true, false))
  var visit = Visit.new(keys: if is_asked_first { " {key}" } else { " " })
  visit.resize((60, 20))
  for number in 1..=2 {
    if number > 1 or not is_asked_first { visit.press(key) }
    visit.wait(3s)
    expect visit.exhibit.world.number == number and visit.says("press q")
  }

  visit.press("q")
  expect visit.session.has_quit()
}

test "in a window that's too small, q quits straight after ? or t" {
  var visit = Visit.new(size: (60, 20), keys: each("?q", "tq"))
  expect visit.session.has_quit()
}

test "q quits in a window of no size, as a serial line may report" {
  var visit = Visit.new(size: (each(0, 1, 80), each(0, 1, 24)), keys: "q")
  expect visit.session.has_quit()
}
