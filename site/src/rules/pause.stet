// Which presses count around a pause. Its countdown ends at the time that it began, so a press
// whose time is before that was made during it.
import ./dance { Dance }
import ./lap { Lap }
import ./petal { nearest_step, stands_for }
import ./phrase { Step }
import ./show { Key, Player, Press, Show, key_for }
import ./timing { allowance, is_in_reach, is_in_time }

// The end of the countdown has room for an early stamp, and a strum that's earlier still.
const lead_in = 2 * allowance

// A doubtful press seems to play a step again, but may be meant for one that's due after the pause.
pub type Verdict = counts | doubtful | ignored

pub type Pause {
  pub readonly at: Int,
  dancer: Player,
  // The repeat that it fell in, and the steps of that and of the one before.
  lap: Lap? = none,
  due: List<Step> = [],
  presses_before: List<Press>,
}
  claim every j in 0..@due.size {
    every i in 0..j { @due[i].at < @due[j].at }
  }

pub fn Pause.new(at: Int, show: Show, presses_before: [Press]) -> Pause {
  dancer = show.dancer()
  match show.dance.phase {
    :dancing(lap) | :silent(lap, _) if lap.round > 0 => Pause {
      at,
      dancer,
      lap,
      due: steps_near(lap),
      presses_before,
    }
    else => Pause { at, dancer, presses_before }
  }
}

// The lead-in can reach back into the repeat before. Nobody plays the count-in's steps.
fn steps_near(lap: Lap) -> List<Step> {
  if lap.round > 1 { lap.previous().repeat.due + lap.repeat.due } else { lap.repeat.due }
}

// `presses` has all that have counted so far.
pub fn Pause.judge(self, press: Press, presses: [Press]) -> Verdict {
  claim (result == :counts)
    == if press.at < @at {
      press.at >= @at - 200 and any step in @due {
        @plays(press, step) and not @is_played(step, press.player, presses)
      }
    } else {
      not any step in @due {
        @plays(press, step) and @is_played(step, press.player, @presses_before)
      }
    }

  // No arm moves in a pause, and nothing counts before the countdown's last 200 ms.
  claim if press.at < @at - 200 or (press.at < @at and press.key == :arm) { result == :ignored }

  // A step that's due after the pause keeps its whole allowance, however close it is to another, so
  // long as its player's presses until now could all have been for other steps.
  claim every step in @due {
    if step.at >= @at
        and @is_allowed(press, step)
        and @is_left_for(step, press.player, presses)
        and @is_left_for(step, press.player, @presses_before) {
      result != :ignored
    }
  }

  // That's the only doubt there can be.
  claim if result == :doubtful {
    any step in @due { step.at >= @at and @is_allowed(press, step) }
  }

  is_in_pause = press.at < @at
  if press.at < @at - lead_in { return :ignored }
  nearest = @step_of(press) else return if is_in_pause { :ignored } else { :counts }
  made = if is_in_pause { presses } else { @presses_before[..] }
  if not made.any(other => other.player == press.player and @step_of(other) == nearest) {
    return :counts
  }

  is_doubtful = @due.any(step => {
    step.at >= @at
      and @could_be_for(press, step)
      and not made.any(other => other.player == press.player and @is_surely_for(other, step))
  })

  if is_doubtful { :doubtful } else { :ignored }
}

// A doubtful press played a step again after all, if its player has gone on to make more presses in
// that repeat than it has steps. This says where the first such press is.
pub fn Pause.find_spare(self, player: Player, presses: [Press], dance: Dance) -> Size? {
  claim if result is some(i) {
    i < presses.size and presses[i].is_doubtful and presses[i].player == player
  }

  lap = try @lap

  // A press in the silence is no part of the repeat.
  end = if dance.phase is :over(_, at) { min(at, lap.end()) } else { lap.end() }
  made = presses.count(press => is_between(press, player, lap.start, end))
  if made <= lap.repeat.due.size { return none }
  presses.find_where(press => press.is_doubtful and is_between(press, player, lap.start, end))
}

fn is_between(press: Press, player: Player, start: Int, end: Int) -> Bool {
  press.player == player and press.key != :arm and start <= press.at < end
}

// When the step that this press plays is due.
fn Pause.step_of(self, press: Press) -> Int? {
  claim every step in @due { (result == step.at) == @plays(press, step) }
  claim if result is some(at) {
    any step in @due { step.at == at }
  }

  if press.key == :arm { none } else { nearest_step(press.at, @due) }
}

fn Pause.could_be_for(self, press: Press, step: Step) -> Bool {
  claim result == @is_allowed(press, step)

  if press.key == :arm { return false }
  if press.player != @dancer { return is_in_reach(press.at, step.at) }
  is_in_time(press.at, step.at) and press.key == key_for(step.foot)
}

fn Pause.is_surely_for(self, press: Press, step: Step) -> Bool {
  @step_of(press) == step.at
    and not @due.any(other => other.at != step.at and @could_be_for(press, other))
}

spec fn Pause.plays(self, press: Press, step: Step) -> Bool {
  press.key != :arm and stands_for(press.at, step.at, @due)
}

spec fn Pause.is_played(self, step: Step, player: Player, presses: [Press]) -> Bool {
  any press in presses { press.player == player and @plays(press, step) }
}

// A stamp may be 100 ms from its step, on the right foot, and its strum 100 ms further.
spec fn Pause.is_allowed(self, press: Press, step: Step) -> Bool {
  if press.player == @dancer {
    -100 <= press.at - step.at <= 100
      and press.key == if step.foot == :heel { Key.first } else { Key.second }
  } else {
    -200 <= press.at - step.at <= 200 and press.key != :arm
  }
}

// Each of this player's stamps or strums is too far from the step, or is in time for another.
spec fn Pause.is_left_for(self, step: Step, player: Player, presses: [Press]) -> Bool {
  every press in presses {
    if press.player == player and press.key != :arm and -200 <= press.at - step.at <= 200 {
      any other in @due { other.at != step.at and @is_allowed(press, other) }
    }
  }
}
