// The house partner, who plays for someone who's alone. It presses the same keys as a person and
// is judged by the same rules, and like a person it gets less exact as the pace rises.
import random
import ./dance { Dance }
import ./lap { Lap }
import ./phrase { Step }
import ./show { Key, key_for }

// H is a heel, t is a toe and a dot is a rest.
const repertoire: [Str] = ["H.H.ttH", "H.ttH.H", "ttH.ttH", "H.t.H.tH", "HtH.t.H", "H.tH.tH"]
const pulse = 270
const thinking_time = 1100

pub data Intention { key: Key, at: Int }

// The presses that the partner means to make in this phase. A seed always gives the same ones.
pub fn as_dancer(dance: Dance, began_at: Int, seed: Int) -> List<Intention> {
  match dance.phase {
    :inventing(_) => invention(seed, began_at + thinking_time)
    :dancing(lap) if not lap.is_count_in() => footwork(lap, seed)
    else => []
  }
}

pub fn as_guitarist(dance: Dance, seed: Int) -> List<Intention> {
  match dance.phase {
    :dancing(lap) if not lap.is_count_in() => roughly(lap.repeat.due, 50 + 19 * lap.round, seed + 1)
    :silent(lap, from) => blunder(lap, dance.arm.up_at() else from, seed)
    else => []
  }
}

fn invention(seed: Int, start: Int) -> List<Intention> {
  var steps = List<Intention>()
  for i, symbol in repertoire[seed.floor_mod(repertoire.size)].bytes {
    if symbol == '.' { continue }
    steps.push(Intention {
      key: key_for(if symbol == 'H' { :heel } else { :toe }),
      at: start + i * pulse,
    })
  }

  steps
}

fn footwork(lap: Lap, seed: Int) -> List<Intention> {
  var dice = random.new(seed)
  var plan = roughly(lap.repeat.due, 20 + 5 * lap.round, seed)
  if lap.round == 5 + dice.below(4) {
    plan.push(Intention { key: :arm, at: lap.last_step_at() - dice.below(lap.length() / 2) })
  }

  plan
}

// Small errors are likelier than large ones.
fn roughly(steps: [Step], worst_error: Int, seed: Int) -> List<Intention> {
  steps.map(step => {
    var dice = random.new(seed + step.at)
    error = dice.below(worst_error) - dice.below(worst_error)
    Intention { key: key_for(step.foot), at: step.at + error }
  })
}

// The later the arm went up, the likelier the partner is to play on.
fn blunder(lap: Lap, arm_up_at: Int, seed: Int) -> List<Intention> {
  var dice = random.new(seed + lap.round)
  percent = if lap.last_step_at() - arm_up_at < 450 { 25 + 6 * lap.round } else { 12 }
  if dice.below(100) >= percent { return [] }
  [Intention { key: :first, at: lap.first_step_at() + lap.length() }]
}
