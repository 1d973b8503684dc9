// Types into the built program, and checks what it draws.
import ./kiosk { Kiosk }

fn main() {
  var exhibit = Kiosk.new()
  exhibit.press(" ", until: "Generation 1")

  // Close a sea, start over, and step through two hours' worth of generations.
  exhibit.press("2", until: "2 closed")
  exhibit.press("r", until: "Generation 0")
  exhibit.step(0, 3000)
  exhibit.wait_for("Everyone now has the very same ancestors")
  exhibit.quit()
}
