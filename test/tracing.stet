// Traces everybody in the longest history that allows it, and then goes one generation too far.
import ./kiosk { Kiosk }

const down = "\x1b[B"
const left = "\x1b[D"
const right = "\x1b[C"

fn main() {
  var exhibit = Kiosk.new(is_in_gallery: true)
  exhibit.step(0, 200)
  exhibit.press("t", until: "200 generations and 3 boats.")

  // No row has more than 25 people.
  exhibit.press((right.repeat(25) + left.repeat(25) + down).repeat(6) + "\x03", until: "t trace")
  exhibit.press("nt", until: "This history is too long to trace.")
  exhibit.press("xrt", until: "This is the founder")
  exhibit.terminate()
}
