// The state of the trainer, and what the learner can do to it. It knows nothing about the screen.
import ./morse { Letter }

pub type App { pub readonly known: List<Letter> }

pub fn App.new() -> App { App { known: [:e, :t, :a] } }
