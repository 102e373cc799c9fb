// Plays a career in the built program, PROGRAM, with a real file, a real lock and a real SIGKILL.
import exec
import settings
import ./driver { Game }

fn expect_refusal(command: exec.Command, reason: Str) {
  var game = Game(command)
  game.press("", reason)
  game.wait_for_exit(1)
}

fn main() {
  program = settings.text("PROGRAM") else panic("PROGRAM isn't set")
  var first = Game("{program} --career career --seed 1")
  first.press("", "Monday   Quota $550")
  first.press("\rw", "WRECKED")
  expect_refusal("{program} --career career", "in use by another game")

  first.press("", "Enter move on")
  first.press("\r", "Chair 2 of 8")
  first.press("w", "can stop at")
  if Exec.signal(first.child, :kill, false) is not :done { panic("it couldn't be killed") }
  _ = exec.wait_for_end(first.child)

  expect_refusal("{program} --career career --seed 1", "exists already")
  var second = Game("{program} --career career")
  second.press("", "hidden weak joint")
  second.press("\r", "ABANDONED")
  second.press("", "x - h h h h h h")
  second.type_keys("qy")
  second.wait_for_exit(0)
}
