// Types into the built program, PROGRAM, on a terminal of its own, and checks what it draws.
import exec
import net
import settings
import tasks
import extra/tui

// Plays the program's output on `screen`, which is a terminal emulator, until that shows `text`.
fn wait_for(terminal: net.Conn, edit screen: tui.Pane, text: Str) {
  while screen.is_updating() or not screen.frame(0).text().contains(text) {
    output = tasks.limit_waits(10s, () => terminal.next()) catch _ { none }
    _ = screen.push(output else panic("it didn't show {text}, but {screen.frame(0).text()}"))
  }
}

// Steps from one generation to another, a hundred at a time.
fn step(terminal: net.Conn, edit screen: tui.Pane, from: Int, to: Int) {
  for number in from..to by 100 {
    terminal.add("n".repeat(100).bytes)
    wait_for(terminal, edit screen, "Generation {number + 100} ")
  }
}

// After eight hours without a restart, every number is long. A sea that's closed for most of that
// time makes the banner's dates long too.
fn check_that_a_long_day_fits(terminal: net.Conn, edit screen: tui.Pane) {
  terminal.add("r2".bytes)
  step(terminal, edit screen, 0, 10_000)
  terminal.add("2".bytes)
  step(terminal, edit screen, 10_000, 12_000)

  // Down and Right in turn reach every founder. The n shows when each has been drawn.
  for turn in 1..=120 {
    terminal.add(if turn % 2 == 0 { "\x1b[Cn".bytes } else { "\x1b[Bn".bytes })
    wait_for(terminal, edit screen, "Generation {12_000 + turn} ")
    text = screen.frame(0).text()
    if text.contains("…") or not text.contains("%) ") { panic("something is cut off: {text}") }
  }
}

fn main() {
  program = settings.program("PROGRAM") else panic("PROGRAM isn't set")
  options = exec.Start {
    input: :terminal,
    output: :terminal,
    rows: 24,
    columns: 80,
    input_permit: exec.any_input(),
  }

  :started(child) = exec.start(program, options) else panic("it didn't start")
  terminal = Exec.stream(child, :input) else panic("it has no terminal")
  var screen = tui.Pane.new(80, 24, 0)
  wait_for(terminal, edit screen, "Generation 0")
  terminal.add(" ".bytes)
  wait_for(terminal, edit screen, "Generation 1")

  // Close a sea, start over, and step through two hours' worth of generations.
  terminal.add("2".bytes)
  wait_for(terminal, edit screen, "2 closed")
  terminal.add("r".bytes)
  wait_for(terminal, edit screen, "Generation 0")
  step(terminal, edit screen, 0, 3000)
  wait_for(terminal, edit screen, "Everyone now has the very same ancestors")

  check_that_a_long_day_fits(terminal, edit screen)
  terminal.add("q".bytes)

  // Read to the end, since it can't end while the terminal's buffer is full.
  while tasks.limit_waits(10s, () => terminal.next()) is not none {}
  if not exec.wait_for_end(child) is :exited(0) { panic("it didn't end cleanly") }
}
