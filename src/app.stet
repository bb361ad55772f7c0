// A session at the keyboard. This module knows nothing about the screen.
import random
import ./level
import ./outing { Outing }

pub type App { pub outing: Outing }

pub fn App.new(seed: u64) -> App {
  var rng = random.new(seed)
  App { outing: Outing.new(level.setup(1, edit rng)) }
}
