// For scripts: runs the built program, PROGRAM, on a terminal of its own, and reads what it draws.
import exec
import tasks
import extra/tui

// `screen` is a terminal emulator, on which the program's output is played.
pub type Kiosk { child: exec.Child, screen: tui.Pane }

// Starts the program, and waits for its first screen.
pub fn Kiosk.new(is_in_gallery: Bool = false, seed: Int? = none) -> Kiosk {
  program = Env.get("PROGRAM") else panic("PROGRAM isn't set")
  command: exec.Command = match (is_in_gallery, seed) {
    (false, none) => "{program}"
    (false, some(number)) => "{program} --seed {number}"
    (true, none) => "{program} --exhibit"
    (true, some(number)) => "{program} --exhibit --seed {number}"
  }

  options = exec.Start {
    input: :terminal,
    output: :terminal,
    rows: 24,
    columns: 80,
    input_permit: exec.any_input(),
  }

  :started(child) = exec.start(command, options) else panic("it didn't start")
  var kiosk = Kiosk { child, screen: tui.Pane.new(80, 24, 0) }
  kiosk.wait_for("Generation 0")
  kiosk
}

fn Kiosk.send(self, keys: Str) {
  terminal = Exec.stream(@child, :input) else panic("it has no terminal")
  terminal.add(keys.bytes)
}

// The next piece of the program's output, or none once it has ended.
fn Kiosk.receive(self) -> List<u8>? {
  terminal = Exec.stream(@child, :input) else panic("it has no terminal")
  tasks.limit_waits(10s, () => terminal.next())
}

pub fn Kiosk.text(self) -> Text { @screen.frame(0).text() }

pub fn Kiosk.wait_for(edit self, text: Str) {
  while @screen.is_updating() or not @text().contains(text) {
    output = @receive() catch _ { none }
    _ = @screen.push(output else panic("it didn't show {text}, but {@text()}"))
  }
}

// Types the keys, and waits for the screen to show some text.
pub fn Kiosk.press(edit self, keys: Str, until: Str) {
  @send(keys)
  @wait_for(until)
}

// Types the keys, and then nothing for a time.
pub fn Kiosk.type_and_wait(self, keys: Str, time: Duration) {
  @send(keys)
  if tasks.sleep(time) is not :woke { panic("the wait was cut short") }
}

// Steps from one generation to another, a hundred at a time.
pub fn Kiosk.step(edit self, from: Int, to: Int) {
  for number in from..to by 100 { @press("n".repeat(100), "Generation {number + 100} ") }
}

pub fn Kiosk.quit(self) {
  @send("q")

  // Read to the end, since it can't end while the terminal's buffer is full.
  while @receive() is not none {}
  if not exec.wait_for_end(@child) is :exited(0) { panic("it didn't end cleanly") }
}

// Stops it as staff would, and checks that the terminal is put back.
pub fn Kiosk.terminate(self) {
  if not Exec.signal(@child, :term, false) is :done { panic("it had already gone") }

  var output = List<u8>()
  while @receive() is some(piece) { output.append(piece) }
  if not output.contains("\x1b[?1049l") { panic("it didn't leave the full screen") }

  terminal = Exec.stream(@child, :input) else panic("it has no terminal")
  :ok(modes) = Exec.modes(terminal) else panic("the terminal's modes can't be read")
  if modes != exec.TerminalModes {} { panic("the terminal's modes weren't put back") }
  if not exec.wait_for_end(@child) is :killed(15) { panic("it didn't end by SIGTERM") }
}
