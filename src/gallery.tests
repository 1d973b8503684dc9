// These tests run the program on a simulated machine, and try to get out of it as a visitor might.
import server/scenarios { HostProcess, becomes_true, run_command, start_command }
import ./main
import ./simulated { press, screen_of, start, stay_silent, wait_for }

// Even to suspend, the program would leave the full screen.
fn has_left(program: HostProcess) -> Bool {
  program.exit_code() is not none or program.terminal_output().contains("\x1b[?1049l")
}

// q, Q, Ctrl-C, Ctrl-Z, Ctrl-\ and Ctrl-D.
const ways_out = "qQ\x03\x1a\x1c\x04"

test "without --exhibit, q is offered, and q, Ctrl-C and Ctrl-Z leave the screen" with scenarios {
  (key, exit_code) = each(("q", some(0)), ("\x03", some(130)), ("\x1a", none))
  scenarios.run(main.main, autostart: false, () => {
    program = start("")
    expect screen_of(program).contains("q quit")
    program.type_text(key)
    expect program.wait_for_exit(1s) == exit_code and has_left(program)
  })
}

test "Ctrl-C closes a trace, and ends the program only without --exhibit" with scenarios {
  (arguments, exit_code) = each(("--exhibit --seed 5", none), ("--seed 5", some(130)))
  scenarios.run(main.main, autostart: false, () => {
    program = start(arguments)
    expect screen_of(program).contains("t trace")
    press(program, "nnnt", until: "closes the trace")
    program.type_text("\x03")
    expect program.wait_for_exit(1s) == exit_code
    if exit_code is none {
      expect screen_of(program).contains("Space play") and not has_left(program)
    }
  })
}

test "with --exhibit, only a signal ends it, even after it has started over" with scenarios {
  arguments = each("--exhibit --seed 5", "--exhibit")
  scenarios.run(main.main, autostart: false, () => {
    program = start(arguments)
    press(program, ways_out + "n", until: "Generation 1 ")
    press(program, "?", until: "What am I looking at?")
    program.type_text("\x03")
    expect becomes_true(1s, () => not screen_of(program).contains("What am I looking at?"))
    press(program, "r", until: "Generation 0")
    press(program, ways_out + "n", until: "Generation 1 ")

    stay_silent(program, 181s)
    expect screen_of(program).contains("Generation 0")
    press(program, ways_out + "n", until: "Generation 1 ")
    expect not screen_of(program).contains("quit") and not has_left(program)

    program.signal(:term)
    expect program.wait_for_exit(1s) == 143
  })
}

test "with --exhibit, a window that's too small has no way out" with scenarios {
  scenarios.run(main.main, autostart: false, () => {
    // It's too small from the first frame on.
    program = start_command("--exhibit", has_terminal: true)
    program.resize(60, 20)
    wait_for(program, "Please make the window at least 80 by 24.")
    expect not screen_of(program).contains("q")
    program.type_text("q\x03")
    stay_silent(program, 1s)
    program.resize(80, 24)
    wait_for(program, "Generation 0")
    expect not has_left(program)
  })
}

test "with --exhibit, no byte that a key sends leaves the screen, with or without Alt"
    with scenarios {
  (columns, rows) = each((80, 24), (60, 20), (1, 1))
  before = each("", "?", "t", "\x1b")
  scenarios.run(main.main, autostart: false, () => {
    program = start("--exhibit")
    program.resize(columns, rows)
    for byte in 0..128 {
      program.type_bytes(concat([before, [u8(byte)]]))
      stay_silent(program, 100ms)
    }

    expect not has_left(program)
  })
}

test "--help lists --exhibit" with scenarios {
  scenarios.run(main.main, autostart: false, () => {
    help = run_command("--help")
    expect help.exit_code == 0 and help.stdout.contains("--exhibit")
  })
}
