// Sends boats in the last generation that can be traced, and in the next.
import ./kiosk { Kiosk }

fn main() {
  var exhibit = Kiosk.new(is_in_gallery: true)

  // Closed seas keep the family on one island, however often b is pressed.
  exhibit.press("1234" + "bn".repeat(100), until: "Generation 100 ")
  exhibit.press("bn".repeat(100), until: "Generation 200 ")
  exhibit.press(
    "1234",
    until: "lives on 1 island, but its founder's genes are gone. b sends a boat.",
  )
  exhibit.press("b", until: "«●")
  exhibit.press("t", until: "200 generations and no boats.")
  exhibit.press("bn", until: "Generation 201 ")
  exhibit.press("b", until: "«●")
  exhibit.terminate()
}
