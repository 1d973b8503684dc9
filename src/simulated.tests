// For tests that run the whole program on a simulated machine, and type into its terminal.
import server/scenarios { HostProcess, becomes_true, start_command }
import ./cells { replay }

// Starts the program, and waits for its first screen.
pub fn start(arguments: Str) -> HostProcess {
  program = start_command(arguments, has_terminal: true)
  wait_for(program, "Generation 0 ")
  program
}

pub fn screen_of(program: HostProcess) -> Text { replay(program.terminal_output()).text() }

pub fn wait_for(program: HostProcess, words: Str) {
  expect becomes_true(1s, () => screen_of(program).contains(words))
}

// Types the keys, and waits for the screen to show some text.
pub fn press(program: HostProcess, keys: Str, until: Str) {
  program.type_text(keys)
  wait_for(program, until)
}

// Types nothing for a time, in which the program mustn't end.
pub fn stay_silent(program: HostProcess, time: Duration) {
  expect program.wait_for_exit(time) is none
}
