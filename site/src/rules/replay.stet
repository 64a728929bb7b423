// Works a dance out afresh from its presses. One that's reported late may belong to a repeat that
// has been sewn, or change how the dance stopped.
import ./course { has_waited, is_overdue }
import ./show { Press, Show, has_taken }

pub fn replay(edit show: Show, presses: [Press], now: Int) {
  proved require every press in presses { press.at <= now }
  claim comes_of(show, presses, now) and identical(show.past_dances, old show.past_dances)
  claim if show.dance.phase is :dancing(lap) { lap.start <= now }

  show.restart_dance()
  var befores: ProofOnly<List<Show>> = proof_only([])
  for done, press in presses {
    invariant are_stages(befores + [show], presses[..done])
    invariant if show.dance.phase is :dancing(lap) { lap.start <= now }

    befores = proof_only(befores + [show])
    _ = show.apply(press)
  }

  prove has_taken_all(show, presses)
  show.advance(now)
}

// A new dance has taken just these presses, in turn, and has then waited until now.
pub spec fn comes_of(show: Show, presses: [Press], now: Int) -> Bool {
  not is_overdue(show.dance, now) and any pressed: Show {
    has_taken_all(pressed, presses)
      and has_waited(pressed.dance, show.dance, now)
      and identical(pressed.past_dances, show.past_dances)
  }
}

spec fn has_taken_all(show: Show, presses: [Press]) -> Bool {
  any befores: List<Show> { are_stages(befores + [show], presses) }
}

spec fn are_stages(stages: [Show], presses: [Press]) -> Bool {
  stages.size == presses.size + 1
    and stages[0].dance.phase == :inventing([])
    and stages[0].dance.arm is :down(_)
    and every i, press in presses { has_taken(stages[i], stages[i + 1], press) }
}
