// The layout of the screen.
import extra/term_ui as ui
import extra/tui { Run }
import ./about
import ./app { App }
import ./banner { Banner }
import ./chart
import ./controls
import ./news
import ./palette { bold, ink }
import ./panel
import ./roll
import ./sea_map
import ./standing { Standing }
import ./trace_page

const min_columns = 80
const min_rows = 24

// With this many rows, the panel is double-spaced and the chart is twice as tall.
const roomy_rows = 38

// The roll with its legend, the banner, a blank row and the line of news.
const rows_around_panel = roll.rows + 5

const years_per_generation = 25

// This runs again after every key or timer, so change the state only inside a handler.
// In a gallery, no key ends or suspends the program.
pub fn show(edit exhibit: App, is_in_gallery: Bool) {
  claim if is_in_gallery { ui.quit never called }

  if ui.every("tick", app.tick) { exhibit.on_tick() }

  ui.with_size((columns, rows) => {
    is_too_small = columns < min_columns or rows < min_rows
    controls.handle_keys(edit exhibit, is_too_small, is_in_gallery)
    if is_too_small {
      way_out = if is_in_gallery { "" } else { ", or press q to quit" }
      ui.text("Please make the window at least {min_columns} by {min_rows}{way_out}.")
    } else {
      ui.column(
        height: :fill,
        style: ink(palette.white),
        () => screen(exhibit, rows, is_in_gallery),
      )
      if exhibit.page == :explanation { about.show() }
    }
  })
}

fn screen(exhibit: App, rows: Size, is_in_gallery: Bool) {
  title(exhibit)
  ui.canvas((edit frame) => sea_map.draw(edit frame, exhibit))
  ui.canvas(height: :fixed(1), (edit frame) => sea_map.draw_labels(edit frame, exhibit.world.seas))

  // A trace takes just the rows of what it replaces, so that the map doesn't move.
  panel_rows = panel.rows * if rows >= roomy_rows { 2 } else { 1 }
  ui.column(height: :fixed(rows_around_panel + panel_rows), () => {
    match exhibit.page {
      some(:trace(place)) => trace_page.show(exhibit.world, exhibit.chosen, place)
      some(:too_long_to_trace) => trace_page.show_too_long()
      some(:explanation) | none => founders(exhibit, panel_rows)
    }
  })

  key_line(exhibit, is_in_gallery)
}

fn founders(exhibit: App, panel_rows: Size) {
  ui.canvas(height: :fixed(roll.rows + 1), (edit frame) => roll.draw(edit frame, exhibit))
  has_page = exhibit.page is not none
  show_banner(Banner.of(exhibit.world, exhibit.chosen, exhibit.is_running, has_page))
  ui.label("")
  details(exhibit, panel_rows)
  ui.label(news.bulletin(exhibit.world), style: ink(palette.sky), align: :center)
}

fn title(exhibit: App) {
  number = exhibit.world.number
  ui.row(padding: (1, 0), () => {
    ui.label("EVERYBODY'S ANCESTOR", style: bold(palette.gold))
    ui.spacer()
    ui.label("Generation {number}", style: bold(palette.white))
    ui.label(" · year {(number * years_per_generation).with_commas()}", style: ink(palette.gray))
  })
}

fn details(exhibit: App, height: Size) {
  history = exhibit.world.families[exhibit.chosen].history
  ui.row(height: :fixed(height), padding: (1, 0), () => {
    ui.canvas(
      width: :fixed(panel.columns),
      (edit frame) => panel.draw(edit frame, exhibit.world, exhibit.chosen),
    )
    ui.canvas((edit frame) => chart.draw(edit frame, history, exhibit.world.number))
  })
}

table banner_style(standing: Standing) -> tui.Style {
  :spreading           => ink(palette.white)
  :ended               => ink(palette.white, palette.maroon)
  :universal or :ghost => ink(palette.night, palette.gold)
}

fn show_banner(shown: Banner) {
  ui.column(style: banner_style(shown.standing), () => {
    ui.label(shown.headline, style: tui.Style { bold: true }, align: :center)
    ui.label(shown.detail, align: :center)
  })
}

fn key_line(exhibit: App, is_in_gallery: Bool) {
  var runs = List<Run>()
  for (key, action) in controls.offered_keys(exhibit, is_in_gallery) {
    gap = if runs.is_empty() { "" } else { "  " }
    runs.push(Run { text: "{gap}{key}", style: bold(palette.white, palette.slate) })
    runs.push(Run { text: " {action}", style: ink(palette.gray, palette.slate) })
  }

  ui.column(style: ink(palette.gray, palette.slate), () => {
    ui.styled_text(runs, wraps: false, align: :center)
  })
}
