// After eight hours without a restart, every number is long, and nothing may be cut off. A sea
// that's closed for most of that time makes the banner's dates long too.
import ../test/kiosk { Kiosk }

fn main() {
  var exhibit = Kiosk.new()
  exhibit.press("2", until: "2 closed")
  exhibit.step(0, 10_000)
  exhibit.press("2", until: "2 open")
  exhibit.step(10_000, 12_000)

  // Down and Right in turn reach every founder. The n shows when each has been drawn.
  for turn in 1..=120 {
    arrow = if turn % 2 == 0 { "\x1b[C" } else { "\x1b[B" }
    exhibit.press("{arrow}n", until: "Generation {12_000 + turn} ")
    text = exhibit.text()
    if text.contains("…") or not text.contains("%) ") { panic("something is cut off: {text}") }
  }

  exhibit.quit()
}
