// Traces everybody in the longest history that allows it, and then goes one generation too far.
import ./kiosk { Kiosk }

const down = "\x1b[B"
const left = "\x1b[D"
const right = "\x1b[C"

fn main() {
  var kiosk = Kiosk.new(is_in_gallery: true, seed: 5)
  kiosk.step(0, 200)
  kiosk.press("t", until: "200 generations and 3 boats.")

  // No row has more than 25 people.
  kiosk.press((right.repeat(25) + left.repeat(25) + down).repeat(6) + "\x03", until: "t trace")
  kiosk.press("nt", until: "This history is too long to trace.")
  kiosk.press("xrt", until: "This is the founder")
  kiosk.terminate()
}
