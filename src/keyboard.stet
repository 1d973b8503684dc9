// Keeps the keyboard alive. term_ui gives up on any other unfinished code after a second, but it
// waits for ever for the end of a paste, and a visitor can type the start of one.
import screen_io { ScreenIo }

// A key that follows two seconds of silence has to work, so this leaves time to spare.
const patience = 1500ms

// This ends a paste, or breaks off the start of one. Otherwise term_ui ignores it.
const paste_end = "\x1b[201~"

pub shared port Silence = SilenceTimer { restart, runs_out }

pub data SilenceTimer { deadline: MonotonicTime? = none }

fn SilenceTimer.restart(edit self, now: MonotonicTime) { @deadline = now + patience }

// This is true once in each silence.
fn SilenceTimer.runs_out(edit self, now: MonotonicTime) -> Bool {
  is_due = @deadline is some(deadline) and now >= deadline
  if is_due { @deadline = none }
  is_due
}

// Wraps the terminal's own provider, and has a silence end any paste that's under way.
pub data PasteEnder {}

pub PasteEnder is ScreenIo {
  forward size, palette, is_full_screen, hold, release, draw, write, wait_for_resize, suspend

  // A read that finds nothing times out at the view's next tick. Only that shows a silence, since
  // the rest of a real paste may have been waiting while the program was busy.
  fn read(self, max_bytes: Size) -> ScreenIo.read {
    answer = ScreenIo.read(max_bytes)
    match answer {
      :bytes(_) => Silence.restart(Clock.monotonic())
      :timed_out if Silence.runs_out(Clock.monotonic()) => return :bytes(copy paste_end.bytes)
      :timed_out | :canceled | :malformed | :closed => {}
    }

    answer
  }
}
