// These tests type the bytes of unfinished codes and pastes into the program, with time between.
import server/scenarios { HostProcess, start_command }
import ./gallery { press, screen_of }
import ./main

fn start(arguments: Str) -> HostProcess {
  program = start_command(arguments, has_terminal: true)
  press(program, "", until: "Generation 0 ")
  program
}

fn stay_silent(program: HostProcess, time: Duration) { expect program.wait_for_exit(time) is none }

test "keys work two seconds after six that spell the start of a paste" with scenarios {
  keys: List<Text> =
    each(["\x1b", "[", "2", "0", "0", "~"], ["\x1b[", "2", "0", "0", "~"], ["\x1b[200~"])
  is_in_gallery = each(true, false)
  scenarios.run(main.main, autostart: false, () => {
    program = start(if is_in_gallery { "--exhibit --seed 5" } else { "--seed 5" })
    for key in keys {
      stay_silent(program, 1s)
      program.type_text(key)
    }

    stay_silent(program, 2s)
    if is_in_gallery {
      press(program, "n", until: "Generation 1 ")
      press(program, "?", until: "What am I looking at?")
    } else {
      program.type_text("q")
      expect program.wait_for_exit(1s) == 0
    }
  })
}

test "a whole paste is ignored" with scenarios {
  scenarios.run(main.main, autostart: false, () => {
    program = start("--seed 5")
    before = screen_of(program)
    program.type_text("\x1b[200~nnq\x1b[201~")
    stay_silent(program, 3s)
    expect screen_of(program) == before
    press(program, "n", until: "Generation 1 ")
  })
}
