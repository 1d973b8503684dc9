// After eight hours without a restart, every number is long, and nothing may be cut off. A sea
// that's closed for most of that time makes the banner's dates long too.
import ../test/kiosk { Kiosk }

fn main() {
  var kiosk = Kiosk.new()
  kiosk.press("2", until: "2 closed")
  kiosk.step(0, 10_000)
  kiosk.press("2", until: "2 open")
  kiosk.step(10_000, 12_000)

  // Down and Right in turn reach every founder. The n shows when each has been drawn.
  for turn in 1..=120 {
    arrow = if turn % 2 == 0 { "\x1b[C" } else { "\x1b[B" }
    kiosk.press("{arrow}n", until: "Generation {12_000 + turn} ")
    text = kiosk.text()
    if text.contains("…") or not text.contains("%) ") { panic("something is cut off: {text}") }
  }

  kiosk.quit()
}
