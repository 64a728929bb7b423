// The words under the stage, which say what's happening and what to do.
import ./keys { letter }
import ./rules/dance { Outcome }
import ./rules/lap { Lap }
import ./rules/phrase { fewest_steps, most_repeats, most_steps }
import ./rules/session { Session }
import ./rules/show { Show }

pub data Caption { headline: Text, detail: Text }

fn say(headline: Str, detail: Str) -> Caption { Caption { headline, detail } }

pub fn describe(session: Session) -> Caption {
  show = session.show
  is_house_dancing = session.house.has(show.dancer())
  match show.dance.phase {
    :inventing(_) if is_house_dancing => say("{show.dancer().title} invents a phrase", chase(show))
    :inventing(stamps) => inventing(show, stamps.size)
    :dancing(lap) if lap.is_count_in() => counting_in(show)
    :dancing(lap) | :silent(lap, _) => repeating(show, lap, session.now, is_house_dancing)
    :over(outcome, _) if show.is_over() => say(verdict(show), ending(show, outcome).detail)
    :over(outcome, _) => ending(show, outcome)
  }
}

fn inventing(show: Show, steps: Int) -> Caption {
  dancer = show.dancer()
  keys = "{letter(dancer, :first)} and {letter(dancer, :second)}"
  hint = if steps < fewest_steps {
    "Stamp {fewest_steps} to {most_steps} brisk steps with {keys}, then stand still."
  } else {
    "That's {steps} steps. Stand still to keep them."
  }

  say("{dancer.title}, invent a phrase", early_arm(show) else hint)
}

fn counting_in(show: Show) -> Caption {
  hint = "Next time around, stamp and strum as the spark meets each bead."
  say("Listen to it once", early_arm(show) else hint)
}

fn early_arm(show: Show) -> Text? {
  if not show.dance.arm.is_up() { return none }
  "A raised arm stops the dance after one petal. {letter(show.dancer(), :arm)} lowers it."
}

fn chase(show: Show) -> Text {
  guitarist = show.guitarist()
  "Meet each step with {letter(guitarist, :first)} or {letter(guitarist, :second)}, and watch the arm."
}

fn repeating(show: Show, lap: Lap, now: Int, is_house_dancing: Bool) -> Caption {
  dancer = show.dancer()
  hint = if show.dance.has_one_more(now) {
    "The arm is up. Once more, then not a sound."
  } else if show.dance.arm.is_up() {
    "The arm is up. Finish the phrase, then not a sound."
  } else if is_house_dancing {
    chase(show)
  } else {
    "{dancer.title} can raise an arm with {letter(dancer, :arm)} to stop, best between the last two beads."
  }

  say("Petal {lap.round} of {most_repeats}", hint)
}

fn ending(show: Show, outcome: Outcome) -> Caption {
  (dancer, guitarist) = (show.dancer().title, show.guitarist().title)
  lost = show.dance.unraveled_points().with_noun("point", "points")
  stop = match outcome {
    :held =>
      say("A clean stop", "{guitarist} stopped dead with {dancer}, and the last petal holds.")
    :caught => say("Caught!", "{guitarist} strummed into the silence, and unraveled {lost}.")
    :spoiled => say("No trap", "{dancer} didn't finish the phrase and stop, so the petal holds.")
  }

  say(stop.headline, "{stop.detail} {takings(show)}")
}

fn takings(show: Show) -> Text {
  (dancer, paid) = (show.dancer().title, show.dance.applause_paid())
  if paid == 0 { return "No applause for {dancer}." }
  flourish = if show.dance.is_flourish_paid() { ", with a flourish" } else { "" }
  if show.dance.is_caught() { return "{dancer} takes double applause{flourish}: {paid}." }
  "{dancer} takes {paid} in applause{flourish}."
}

fn verdict(show: Show) -> Text {
  winner = show.leader() else return "A tie at {show.score(:lola)}. They share the shawl"
  "{winner.title} wins the shawl, {show.score(winner)} to {show.score(winner.other())}"
}
