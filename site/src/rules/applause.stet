// The applause that a dancer builds up, and has to stop to collect.
import ./petal { Petal }

// What's at stake once these petals have been sewn.
pub fn at_stake(petals: [Petal]) -> Int {
  var applause = 0
  for petal in petals {
    if petal.is_kept {
      applause += petal.steps + petal.quick_steps
    } else if not petal.is_finished {
      applause = 0
    }
  }

  applause
}
