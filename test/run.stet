// Types into the built program, and checks what it draws.
import ./kiosk { Kiosk }

fn main() {
  var kiosk = Kiosk.new()
  kiosk.press(" ", until: "Generation 1")

  // Close a sea, start over, and step through two hours' worth of generations.
  kiosk.press("2", until: "2 closed")
  kiosk.press("r", until: "Generation 0")
  kiosk.step(0, 3000)
  kiosk.wait_for("Everyone now has the very same ancestors")
  kiosk.quit()
}
