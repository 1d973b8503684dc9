// A real terminal hands over a long paste in many reads, and its silences are in real time.
import ./kiosk { Kiosk }

fn main() {
  var kiosk = Kiosk.new()
  kiosk.press("\x1b[200~" + "nq".repeat(500_000) + "\x1b[201~n", until: "Generation 1 ")
  kiosk.type_and_wait("\x1b[200~", 2s)
  kiosk.press("n", until: "Generation 2 ")
  kiosk.quit()
}
