// The state of the whole program. This module knows nothing about the screen.
import ./shift { Shift }

pub type App { pub shift: Shift }

pub fn App.new(seed: u64) -> App { App { shift: Shift(seed) } }

// Does what Enter does, which is to sell a chair or to call for the next.
pub fn App.confirm(edit self) {
  match @shift.stage {
    :testing => @shift.obey(:drive(:lift))
    :verdict => @shift.move_on()
    :arriving | :leaving | :over => {}
  }
}
