// Hurries a count in the built program, PROGRAM, by the real clock.
import settings
import ./driver { Game }

fn main() {
  program = settings.text("PROGRAM") else panic("PROGRAM isn't set")
  var game = Game("{program} --seed 1")
  game.press("", "hurry the count")
  game.press("\rw", "pressing, can stop at 2")
  game.press(" ", "F hurries")
  game.press("f", "hurrying for")
  start = Clock.monotonic()

  // The rating line ends with an empty bar once the count is over.
  game.press("", "···············\n")

  // It takes 0.6 seconds at most on an idle machine, and at least 2.6 without F.
  taken = Clock.monotonic() - start
  if taken > 2s { panic("the count took {taken}") }
  game.type_keys("qy")
  game.wait_for_exit(0)
}
