// everybodys-ancestor
//
// Runs the exhibit on the terminal until somebody quits, or a signal stops it.
import cli
import io
import screen_io { ScreenIo }
import terminal
import extra/term_ui as ui
import ./app { App }
import ./keyboard
import ./view

// Generations pass on a chain of islands, until one founder is everybody's ancestor.
data Options {
  seed: u64?,           // start from this number, to get the same history again
  is_in_gallery: Bool,  // let no key end or suspend it, so that only a signal stops it
}

Options is cli.Cli { seed as "--seed N", is_in_gallery as "--exhibit" }

// How long the program has to finish after a signal such as SIGTERM.
const time_to_stop = 5s

// Takes over the terminal, runs the view until it ends, and then puts the terminal back.
fn run_on_screen(edit exhibit: App, is_in_gallery: Bool) -> ui.Ending {
  (ending, received) = terminal.full_screen(time_to_stop, screen => with ScreenIo = screen.io() {
    with keyboard.Silence = keyboard.SilenceTimer {}, ScreenIo = keyboard.PasteEnder {} {
      ui.run(
        edit exhibit,
        ui.Options { uses_mouse: false },
        (edit draft, edit provider) => with ui.View = edit provider {
          view.show(edit draft, is_in_gallery)
        },
      )
    }
  })

  // If a signal stopped the program, it exits by that signal once main has returned.
  if received is some(signal) { Signals.exit_with_signal(signal) }
  ending
}

fn main() -> u8 {
  options = cli.read<Options>("everybodys-ancestor") catch e { return cli.report(e) }
  var exhibit = App.new(options.seed else Random.bytes(8).load_le64(0))
  ending = run_on_screen(edit exhibit, options.is_in_gallery) catch e {
    return io.report(1, "everybodys-ancestor: can't use the terminal: {e}")
  }

  match ending {
    :quit => 0
    :interrupted => 130  // as a shell reports Ctrl-C
  }
}
