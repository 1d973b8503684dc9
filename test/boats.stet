// Sends boats in the last generation that can be traced, and in the next.
import ./kiosk { Kiosk }

fn main() {
  var kiosk = Kiosk.new(is_in_gallery: true, seed: 5)

  // Closed seas keep the family on one island, however often b is pressed.
  kiosk.press("1234" + "bn".repeat(100), until: "Generation 100 ")
  kiosk.press("bn".repeat(100), until: "Generation 200 ")
  kiosk.press("1234", until: "lives on 1 island, but its founder's genes are gone. b sends a boat.")
  kiosk.press("b", until: "«●")
  kiosk.press("t", until: "200 generations and no boats.")
  kiosk.press("bn", until: "Generation 201 ")
  kiosk.press("b", until: "«●")
  kiosk.terminate()
}
