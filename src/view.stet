// What the screen shows, and what each key does.
import extra/term_ui as ui
import ./app { App }
import ./palette { bold, ink }
import ./sea_map

const min_columns = 80
const min_rows = 24
const years_per_generation = 25

// This runs again after every key or timer, so change the state only inside a handler.
pub fn show(edit exhibit: App) {
  if ui.every("tick", app.tick) { exhibit.on_tick() }
  if ui.is_pressed(:char('q')) { ui.quit() }

  ui.with_size((columns, rows) => {
    if columns < min_columns or rows < min_rows {
      ui.text("Please make the window at least {min_columns} by {min_rows}, or press q to quit.")
    } else {
      ui.column(height: :fill, style: ink(palette.white), () => screen(exhibit))
    }
  })
}

fn screen(exhibit: App) {
  title(exhibit)
  ui.canvas((edit frame) => sea_map.draw(edit frame, exhibit))
}

fn title(exhibit: App) {
  number = exhibit.world.number
  ui.row(padding: (1, 0), () => {
    ui.label("EVERYBODY'S ANCESTOR", style: bold(palette.gold))
    ui.spacer()
    ui.label("Generation {number}", style: bold(palette.white))
    ui.label(" · year {(number * years_per_generation).with_commas()}", style: ink(palette.gray))
  })
}
