// The screen and the keys with --exhibit.
import ../app
import ./steps { Step, take_step }
import ./visit { Visit }

test "in a gallery, the line of keys has no q" {
  var visit = Visit.new(is_in_gallery: true)
  expect visit.key_line()
    == "←↑↓→ founder  1-4 seas  Space play   n next  r restart  t trace  ? about"
}

test "in a gallery, q, Ctrl-C and Ctrl-Z close a page, and show that a visitor is there" {
  key = each("q", "Q", "\x03", "\x1a")
  var visit = Visit.new(is_in_gallery: true, keys: each("n?", "nt") + key)
  expect not visit.says("What am I looking at?") and visit.says("Space play")
  visit.wait(1s)
  visit.press(key)
  visit.wait(1m - app.tick)
  expect not visit.exhibit.is_running
  visit.wait(app.tick)
  expect visit.exhibit.is_running and not visit.session.has_quit()
}

test "whatever came before, a gallery offers no q, and has the same history" (steps: [Step; 10]) {
  set_time_limit(120s)
  var gallery = Visit.new(is_in_gallery: true), home = Visit.new()
  for step in steps {
    take_step(edit gallery, step)
    take_step(edit home, step)
    text = gallery.text()
    expect not text.contains("quit") and not text.words().has("q")
    expect not gallery.after("qQ").session.has_quit()
    if gallery.frame().columns == 80 {
      key_row = gallery.rows().keys
      expect text.lines()[..key_row] == home.text().lines()[..key_row]
    }
  }
}
