// What a visitor might do next, for tests whose visits are generated.
import ../islands
import ./visit { Visit }

pub type Step =
  | space
  | next
  | boat
  | restart
  | explain
  | trace
  | sea(islands.Crossing)
  | wait
  | resize

pub fn take_step(edit visit: Visit, step: Step) {
  match step {
    :space => visit.press(" ")
    :next => visit.press("n")
    :boat => visit.press("b")
    :restart => visit.press("r")
    :explain => visit.press("?")
    :trace => visit.press("t")
    :sea(crossing) => visit.press("{crossing + 1}")
    :wait => visit.wait(200ms)
    :resize => visit.resize(if visit.frame().columns == 80 { (60, 20) } else { (80, 24) })
  }
}
