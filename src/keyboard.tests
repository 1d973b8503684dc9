// These tests type the bytes of unfinished codes and pastes into the program, with time between.
import server/scenarios { HostProcess }
import ./main
import ./simulated { press, screen_of, start, stay_silent }

const explanation = "What am I looking at?"

test "keys work two seconds after six that spell the start of a paste" with scenarios {
  keys: List<Text> =
    each(["\x1b", "[", "2", "0", "0", "~"], ["\x1b[", "2", "0", "0", "~"], ["\x1b[200~"])
  is_in_gallery = each(true, false)
  scenarios.run(main.main, autostart: false, () => {
    program = start(if is_in_gallery { "--exhibit --seed 5" } else { "--seed 5" })
    for key in keys {
      stay_silent(program, 1s)
      program.type_text(key)
    }

    stay_silent(program, 2s)
    if is_in_gallery {
      press(program, "n", until: "Generation 1 ")
      press(program, "?", until: explanation)
    } else {
      program.type_text("q")
      expect program.wait_for_exit(1s) == 0
    }
  })
}

test "a key works two seconds after rxvt's Shift-F11 or Shift-F12" with scenarios {
  code = each("\x1b[23$", "\x1b[24$")
  scenarios.run(main.main, autostart: false, () => {
    program = start("--seed 5")
    press(program, "nn", until: "Generation 2 ")
    program.type_text(code)
    stay_silent(program, 2s)
    press(program, "n", until: "Generation 3 ")
  })
}

test "a whole paste is ignored" with scenarios {
  scenarios.run(main.main, autostart: false, () => {
    program = start("--seed 5")
    before = screen_of(program)
    program.type_text("\x1b[200~nnq\x1b[201~")
    stay_silent(program, 3s)
    expect screen_of(program) == before
    press(program, "n", until: "Generation 1 ")
  })
}

test "neither a key that isn't known nor a whole paste closes a trace" with scenarios {
  scenarios.run(main.main, autostart: false, () => {
    program = start("--seed 5")
    press(program, "nnnnt", until: "closes the trace")
    before = screen_of(program)

    // The first is the keypad's 5.
    for code in ["\x1b[E", "\x1b[200~x\x1b[201~"] {
      program.type_text(code)
      stay_silent(program, 3s)
      expect screen_of(program) == before
    }

    press(program, "x", until: "t trace")
    expect screen_of(program).contains("Generation 4 ")
  })
}

test "a paste, ended or not, neither closes a page nor starts the waits again" with scenarios {
  pieces: List<Text> = each(["\x1b[200~nn"], ["\x1b[200~n", "n", "nq\x1b[201~"])
  scenarios.run(main.main, autostart: false, () => {
    program = start("--seed 5")
    program.type_text("?")
    for piece in pieces {
      stay_silent(program, 1s)
      program.type_text(piece)
    }

    stay_silent(program, 59500ms - 1s * pieces.size)
    expect screen_of(program).contains(explanation)
    stay_silent(program, 1s)
    expect screen_of(program).contains("Space pause") and not has_page(program)
  })
}

// A code of each kind that's read as more than one byte: the ends of a paste, keys, the mouse, a
// terminal's replies and a character.
table Code    | text: Str {
  paste_start | "\x1b[200~"
  paste_end   | "\x1b[201~"
  arrow       | "\x1b[1;2C"
  keypad      | "\x1bOP"
  console_key | "\x1b[[A"
  rxvt_key    | "\x1b[23$"
  mouse       | "\x1b[<0;1;1M"
  old_mouse   | "\x1b[M !!"
  color_reply | "\x1b]11;?\x07"
  name_reply  | "\x1bP>|x\x1b\\"
  image_reply | "\x1b_G;x\x1b\\"
  character   | "😀"
}

// Types the bytes at once, or one at a time if there's a gap.
fn send(program: HostProcess, bytes: [u8], gap: Duration) {
  if gap == 0s { return program.type_bytes(bytes) }
  for byte in bytes {
    stay_silent(program, gap)
    program.type_bytes([byte])
  }
}

// Every page replaces the line of keys.
fn has_page(program: HostProcess) -> Bool { not screen_of(program).contains("? about") }

// After two seconds of silence, `closing_key` has to close an open page, or else ? has to open one.
fn expect_a_live_keyboard(program: HostProcess, closing_key: u8 = 'x') {
  stay_silent(program, 2s)
  had_page = has_page(program)
  program.type_bytes([if had_page { closing_key } else { '?' }])
  stay_silent(program, 100ms)
  expect has_page(program) != had_page
}

test "wherever a code stops, a key works two seconds later, even one that would continue it"
    with scenarios {
  set_time_limit(120s)
  code = each(Code.all).text.bytes
  size = each(1..=code.size)
  is_slow = each(false, true)
  scenarios.run(main.main, autostart: false, () => {
    program = start("--seed 5")
    press(program, "?", until: explanation)
    send(program, code[..size], gap: if is_slow { 1s } else { 0s })
    is_continued = size < code.size and ' ' <= code[size] <= '~'
    expect_a_live_keyboard(program, closing_key: if is_continued { code[size] } else { 'x' })
  })
}

type Tenths = Int where 0 <= it < 25
type Input = whole(Code) | front(Code, u8) | byte(u8)

fn Input.bytes(self) -> List<u8> {
  match self {
    :whole(code) => copy code.text.bytes
    :front(code, size) => copy code.text.bytes[..size % code.text.size]
    :byte(byte) => [byte]
  }
}

// Each round has some input, and the time between its bytes.
test "whatever came before, a key works after two seconds of silence" (
  rounds: [([Input; 3], Tenths); 6],
) with scenarios {
  set_time_limit(120s)
  scenarios.run(main.main, autostart: false, () => {
    program = start("--exhibit --seed 5")
    for (inputs, gap) in rounds {
      send(program, inputs.flat_map(input => input.bytes()), gap: 100ms * gap)
      expect_a_live_keyboard(program)
    }
  })
}
