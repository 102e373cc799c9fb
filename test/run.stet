// Types into the built program, PROGRAM, on a terminal of its own, and checks what it draws.
//
// Keep this to starting, a key or two and quitting. Test whole screens with a ui.Session.
import settings
import ./driver { Game }

fn main() {
  var game = Game(settings.program("PROGRAM") else panic("PROGRAM isn't set"))
  game.press("", "hidden weak joint")
  game.press("\raaaw", "pressing")
  game.resize(23)
  game.press("", "Needs 80 by 24, has 80 by 23")
  game.resize(24)
  game.press("", "hidden weak joint")
  game.press("p", "pressing")
  game.press("\x1a", "hidden weak joint")
  game.press("p", "Creak!")
  game.press("", "WRECKED")
  game.press("q", "give up this shift?")
  game.type_keys("y")
  game.wait_for_exit(0)
}
