// What the screen shows, and what each key does.
import extra/term_ui as ui
import extra/tui { Run }
import ./about
import ./app { App }
import ./chart
import ./islands
import ./news
import ./palette { bold, ink }
import ./panel
import ./roll
import ./sea_map

const min_columns = 80
const min_rows = 24

// With this many rows, the panel is double-spaced and the chart is twice as tall.
const roomy_rows = 38

const years_per_generation = 25

// This runs again after every key or timer, so change the state only inside a handler.
// Unless `can_quit`, no key ends or suspends the program.
pub fn show(edit exhibit: App, can_quit: Bool) {
  claim if not can_quit { ui.quit never called }

  if ui.every("tick", app.tick) { exhibit.on_tick() }

  ui.with_size((columns, rows) => {
    is_too_small = columns < min_columns or rows < min_rows
    handle_keys(edit exhibit, is_too_small, can_quit)
    if is_too_small {
      way_out = if can_quit { ", or press q to quit" } else { "" }
      ui.text("Please make the window at least {min_columns} by {min_rows}{way_out}.")

      // A page can't be seen here, so it mustn't stop time.
      if exhibit.page is not none and ui.after("close", app.tick) { exhibit.page = none }
    } else {
      ui.column(height: :fill, style: ink(palette.white), () => screen(exhibit, rows, can_quit))
      if exhibit.page == :explanation { about.show() }
    }
  })
}

fn handle_keys(edit exhibit: App, is_too_small: Bool, can_quit: Bool) {
  ui.intercept_keys(event => {
    exhibit.on_any_key()
    had_page = exhibit.page.take() is not none

    // If these were passed on, term_ui would end or suspend the program.
    if not can_quit and event is :key(:char('c' | 'z'), :ctrl) { return true }

    // The key that closes a page in view does nothing else, but Ctrl-C and the like still work.
    had_page and not is_too_small and event is :key(_, :plain)
  })

  if ui.is_pressed(:left) { exhibit.chosen = roll.neighbor(exhibit.chosen, :left) }
  if ui.is_pressed(:right) { exhibit.chosen = roll.neighbor(exhibit.chosen, :right) }
  if ui.is_pressed(:up) { exhibit.chosen = roll.neighbor(exhibit.chosen, :up) }
  if ui.is_pressed(:down) { exhibit.chosen = roll.neighbor(exhibit.chosen, :down) }
  for crossing in 0..islands.crossing_count {
    if ui.is_pressed(:char(Char('1' + u8(crossing)))) { exhibit.toggle_crossing(crossing) }
  }

  if ui.is_pressed(:char(' ')) or ui.is_pressed(:enter) { exhibit.toggle_running() }
  if is_letter_pressed('n') { exhibit.next_generation() }
  if is_letter_pressed('r') { exhibit.start_over() }
  if ui.is_pressed(:char('?')) or is_letter_pressed('h') { exhibit.page = :explanation }
  if can_quit and is_letter_pressed('q') { ui.quit() }
}

// Somebody may have left Caps Lock on.
fn is_letter_pressed(letter: Char) -> Bool {
  ui.is_pressed(:char(letter)) or ui.is_pressed(:char(letter.upper_ascii()))
}

fn screen(exhibit: App, rows: Size, can_quit: Bool) {
  title(exhibit)
  ui.canvas((edit frame) => sea_map.draw(edit frame, exhibit))
  ui.canvas(height: :fixed(1), (edit frame) => sea_map.draw_labels(edit frame, exhibit.world.seas))
  ui.canvas(height: :fixed(roll.rows + 1), (edit frame) => roll.draw(edit frame, exhibit))
  banner(news.banner(exhibit.world, exhibit.chosen, exhibit.is_running))
  ui.label("")
  details(exhibit, panel.rows * if rows >= roomy_rows { 2 } else { 1 })
  ui.label(news.bulletin(exhibit.world), style: ink(palette.sky), align: :center)
  key_line(exhibit, can_quit)
}

fn title(exhibit: App) {
  number = exhibit.world.number
  ui.row(padding: (1, 0), () => {
    ui.label("EVERYBODY'S ANCESTOR", style: bold(palette.gold))
    ui.spacer()
    ui.label("Generation {number}", style: bold(palette.white))
    ui.label(" · year {(number * years_per_generation).with_commas()}", style: ink(palette.gray))
  })
}

fn details(exhibit: App, height: Size) {
  history = exhibit.world.lines[exhibit.chosen].history
  ui.row(height: :fixed(height), padding: (1, 0), () => {
    ui.canvas(
      width: :fixed(panel.columns),
      (edit frame) => panel.draw(edit frame, exhibit.world, exhibit.chosen),
    )
    ui.canvas((edit frame) => chart.draw(edit frame, history, exhibit.world.number))
  })
}

table banner_style(kind: news.Announcement) -> tui.Style {
  :just_founded or :spreading => ink(palette.white)
  :ended                      => ink(palette.white, palette.maroon)
  :universal or :ghost        => ink(palette.night, palette.gold)
}

fn banner(shown: news.Banner) {
  ui.column(style: banner_style(shown.kind), () => {
    ui.label(shown.headline, style: tui.Style { bold: true }, align: :center)
    ui.label(shown.detail, align: :center)
  })
}

fn key_line(exhibit: App, can_quit: Bool) {
  var keys: List<(Str, Str)> = [
    ("←↑↓→", "founder"),
    ("1-4", "seas"),
    ("Space", if exhibit.is_running { "pause" } else { "play " }),
    ("n", "next"),
    ("r", "restart"),
    ("?", "about"),
  ]
  if can_quit { keys.push(("q", "quit")) }

  var runs = List<Run>()
  for (key, action) in keys {
    runs.push(Run { text: " {key}", style: bold(palette.white, palette.slate) })
    runs.push(Run { text: " {action} ", style: ink(palette.gray, palette.slate) })
  }

  ui.column(style: ink(palette.gray, palette.slate), () => {
    ui.styled_text(runs, wraps: false, align: :center)
  })
}
