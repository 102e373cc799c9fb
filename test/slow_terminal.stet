// Plays the built program, PROGRAM, on a terminal that stops reading, and on a slow line.
import settings
import tasks
import ./driver { Game }

fn main() {
  program = settings.text("PROGRAM") else panic("PROGRAM isn't set")
  var hung = Game("{program} --seed 1")
  hung.press("", "hidden weak joint")
  hung.press("\rw", "can stop at")
  _ = tasks.sleep(8s)
  hung.press("", "hidden weak joint")
  hung.press("\r", "pressing")
  hung.type_keys("qy")
  hung.wait_for_exit(0)

  var slow = Game("{program} --seed 1")
  slow.line_speed = 11_520
  slow.press("", "hidden weak joint")
  slow.press("\rw", "Creak!")
  slow.press("s", "easing")
  slow.press("", "Press on for more")
  slow.press("q", "give up this shift?")
  slow.type_keys("y")
  slow.wait_for_exit(0)
}
