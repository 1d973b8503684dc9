// What each key does, and which keys the screen offers.
import extra/term_ui as ui
import extra/tui { Key, Mods }
import ./app { App }
import ./direction { Direction }
import ./islands
import ./roll

pub fn handle_keys(edit exhibit: App, is_too_small: Bool, is_in_gallery: Bool) {
  var is_key_pressed = false

  // An event for which this returns true goes no further.
  ui.intercept_keys(event => {
    // A paste isn't a key, and one that a silence ended comes after the visitor's last key.
    :key(key, mods) = event else return true

    is_key_pressed = true
    exhibit.on_any_key()
    if not is_too_small and offer_to_page(edit exhibit, key, mods) { return true }
    is_in_gallery and is_way_out(key, mods)
  })

  if is_too_small { close_hidden_page(edit exhibit, is_key_pressed) }
  handle_ordinary_keys(edit exhibit)
  if not is_in_gallery and is_letter_pressed('q') { ui.quit() }
}

// Returns whether an open page kept the key to itself. It passes on Ctrl-C and the like.
fn offer_to_page(edit exhibit: App, key: Key, mods: Mods) -> Bool {
  if exhibit.page is none { return false }
  exhibit.press_on_page(Direction.of(key))
  mods == :plain
}

// The keys at which term_ui ends or suspends the program.
fn is_way_out(key: Key, mods: Mods) -> Bool { key is :char('c' | 'z') and mods == :ctrl }

// A page that can't be seen mustn't stop time, so it lasts only until the next key or tick.
fn close_hidden_page(edit exhibit: App, is_key_pressed: Bool) {
  if exhibit.page is none { return }
  if is_key_pressed or ui.after("close", app.tick) { exhibit.close_page() }
}

fn handle_ordinary_keys(edit exhibit: App) {
  for direction in Direction.all {
    if ui.is_pressed(direction.key) { exhibit.chosen = roll.neighbor(exhibit.chosen, direction) }
  }

  for crossing in 0..islands.crossing_count {
    if ui.is_pressed(:char(Char('1' + u8(crossing)))) { exhibit.toggle_crossing(crossing) }
  }

  if ui.is_pressed(:char(' ')) or ui.is_pressed(:enter) { exhibit.toggle_running() }
  if is_letter_pressed('b') { exhibit.send_boat() }
  if is_letter_pressed('n') { exhibit.next_generation() }
  if is_letter_pressed('r') { exhibit.start_over() }
  if is_letter_pressed('t') { exhibit.open_trace() }
  if ui.is_pressed(:char('?')) or is_letter_pressed('h') { exhibit.open_explanation() }
}

// Somebody may have left Caps Lock on.
fn is_letter_pressed(letter: Char) -> Bool {
  ui.is_pressed(:char(letter)) or ui.is_pressed(:char(letter.upper_ascii()))
}

// The keys that work now, and what each does.
pub fn offered_keys(exhibit: App, is_in_gallery: Bool) -> List<(Str, Str)> {
  match exhibit.page {
    some(:explanation) => [("Any key", "closes the explanation")]
    some(:trace(_)) => [("←↑↓→", "choose a person"), ("Any other key", "closes the trace")]
    some(:too_long_to_trace) => [("Any key but an arrow", "closes this message")]
    none => ordinary_keys(exhibit.is_running, is_in_gallery)
  }
}

// With q, these take all of 80 columns.
fn ordinary_keys(is_running: Bool, is_in_gallery: Bool) -> List<(Str, Str)> {
  var keys: List<(Str, Str)> = [
    ("←↑↓→", "founder"),
    ("1-4", "seas"),
    ("Space", if is_running { "pause" } else { "play " }),
    ("n", "next"),
    ("r", "restart"),
    ("t", "trace"),
    ("?", "about"),
  ]
  if not is_in_gallery { keys.push(("q", "quit")) }
  keys
}
