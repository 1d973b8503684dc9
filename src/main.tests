// These tests run the real main on a fake terminal. Time is simulated, so waiting takes no time.
import sockets { FakeSignals }
import system { FakeEnv, FakeLog, FakeStdin, FakeStdout }
import unix { FakeTerminal }
import extra/tui
import ./cells { Cells, replay }
import ./names
import ./news
import ./visits/parts { Rows }

with Env = FakeEnv.new(),
  Log = FakeLog.new(),
  Signals = FakeSignals.new(),
  Stdin = FakeStdin { input: [], stays_open: true },
  Stdout, Console = FakeStdout.new(),
  Terminal = FakeTerminal.new()

test "q quits, and the terminal is put back" {
  // If the q were lost, the program would rightly keep running.
  run_as_written()
  Stdin.after(2s, "q")
  expect main() == 0 and Terminal.mode is :normal
  expect Stdout.out.contains("ANCESTOR")
}

test "Ctrl-C isn't a success" {
  run_as_written()
  Stdin.after(1s, "\x03")
  expect main() == 130
}

test "the terminal is put back after SIGTERM" {
  run_as_written()  // If the signal were lost, the program would rightly keep running.
  Signals.after(1s, :term)
  _ = main()
  expect Terminal.mode is :normal and Signals.exit_signal == :term
}

test "it says so if there's no terminal" {
  Terminal.attached = false
  expect main() == 1 and Log.lines.any(line => line.contains("can't use the terminal"))
}

// Runs main with these arguments, steps through some generations, and returns the screen.
fn screen_after(generations: Int, arguments: List<Text>) -> tui.Frame {
  Env.arguments = arguments
  Stdout.out = []
  Stdin.after(1s, "n".repeat(generations))
  Stdin.after(2s, "q")
  expect main() == 0

  // What comes after this puts the terminal back, and wipes the display.
  leaving = Stdout.out.find_bytes("\x1b[?1049l") else panic("it didn't leave the full screen")
  frame = replay(Stdout.out[..leaving])
  expect frame.text().contains("Generation {generations} ")
  frame
}

test "--seed gives that seed's history, each time" {
  run_as_written()
  seed: u64 = each(0, 5, u64.max_value())
  var expected = App.new(seed)
  for _ in 0..3 { expected.next_generation() }

  text = screen_after(3, ["--seed", "{seed}"]).text()
  expect text.contains(names.founder_in_full(expected.chosen))
  expect text.contains(news.bulletin(expected.world))
  expect screen_after(3, ["--seed", "{seed}"]).text() == text
  expect screen_after(3, ["--seed", "6"]).text() != text
}

test "without --seed, each run has a new history" {
  run_as_written()
  expect Set.of(List.filled_by(3, _ => screen_after(3, []).text())).size == 3
}

test "a seed that isn't a whole number from 0 up is refused, before the terminal is touched" {
  run_as_written()
  Env.arguments = ["--seed", each("five", "-1", "18446744073709551616")]
  Stdin.after(1s, "q")
  expect main() == 2 and not Terminal.has_set_mode
}

test "on a terminal with 16 colors, those who aren't descendants can be seen" {
  run_as_written()
  Env.vars["TERM"] = each("linux", "xterm", "screen")
  others = Cells.of(screen_after(3, ["--seed", "5"])).with_marks("○")
  expect others.size > 100
  for someone in others { expect someone.style.color != someone.style.background }
}

test "with NO_COLOR, no cell has a color, and the bars and the marks tell people apart" {
  run_as_written()
  Env.vars["NO_COLOR"] = "1"
  frame = screen_after(9, ["--seed", "5"])
  plain = tui.Style {}
  for run in frame.runs().flat_map(runs => copy runs) {
    expect run.style.color == plain.color and run.style.background == plain.background
  }

  (text, rows) = (frame.text(), Rows.of(frame.rows))
  expect text.lines()[rows.panel].contains(" 54 of 120")
  expect text.lines()[rows.panel + 1].contains(" 12 of 120")
  map = text.lines()[rows.map..rows.labels].join("")
  expect (map.count("◆"), map.count("●"), map.count("○")) == (12, 42, 66)
}

test "with --exhibit, keys that are typed before the first frame don't end it" {
  run_as_written()
  Env.arguments = ["--exhibit"]
  Stdin.input = copy each("\x03", "\x1a", "q").bytes
  Signals.after(2s, :term)
  _ = main()
  expect Terminal.mode is :normal and Signals.exit_signal == :term
  expect Stdout.out.utf8_lossy().count("\x1b[?1049l") == 1
}
