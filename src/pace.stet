// Stands between term_ui and the terminal, to see how much of what's drawn has got through.
import screen_io { ScreenIo }
import ./backlog { Backlog }

pub shared port Pace = Backlog { start_frame, end_frame, take_turn, rest }

default Pace = Backlog()

pub data PacedScreen {}

pub PacedScreen is ScreenIo {
  forward size, palette, is_full_screen, hold, release, write, read, wait_for_resize, suspend

  fn draw(self, text: Str) -> ScreenIo.draw {
    Pace.start_frame(Clock.monotonic())
    outcome = ScreenIo.draw(text)
    Pace.end_frame()
    outcome
  }
}
