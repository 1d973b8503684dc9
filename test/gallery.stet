// A real terminal can turn a key into a signal, or stop the output, which a fake one doesn't show.
import ./kiosk { Kiosk }

fn main() {
  var kiosk = Kiosk.new(is_in_gallery: true, seed: 5)

  // q, Q, Ctrl-C, Ctrl-Z, Ctrl-\, Ctrl-D and Ctrl-S.
  kiosk.press("qQ\x03\x1a\x1c\x04\x13n", until: "Generation 1 ")
  kiosk.press("?", until: "What am I looking at?")
  kiosk.press("\x03n", until: "Generation 2 ")
  kiosk.press("rq" + "\x03".repeat(100) + "n", until: "Generation 1 ")
  kiosk.terminate()
}
