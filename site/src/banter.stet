// What the artists say to each other, and the tally that each is shown for a petal.
import ./rules/dance { Dance, Outcome }
import ./rules/lap { Lap }
import ./rules/petal { Petal }
import ./rules/show { Player, Show }

// Words that appear at a time, and stay up for a number of milliseconds.
pub data Remark { words: Text, at: Int, lasts: Int = 1100 }

pub fn tally(show: Show, player: Player) -> Remark? {
  petal = try show.dance.petals.last()
  words = if player == show.dancer() {
    dancer_tally(petal)
  } else {
    guitarist_tally(show.dance, petal)
  }

  match show.dance.phase {
    :dancing(lap) => Remark { words, at: lap.start }
    :over(_, at) => Remark { words, at }
    else => none
  }
}

fn dancer_tally(petal: Petal) -> Text {
  if not petal.is_kept { return "Off the phrase" }
  if petal.count(:loose) == 0 { return "No loops" }
  "{petal.count(:loose).with_noun("loop", "loops")}  +{petal.dancer_points()}"
}

fn guitarist_tally(dance: Dance, petal: Petal) -> Text {
  if dance.is_caught() { return "Unraveled" }
  snags = if petal.snags > 0 { ", {petal.snags.with_noun("snag", "snags")}" } else { "" }
  "{petal.count(:tight)} tight{snags}  +{petal.guitarist_points()}"
}

// The dancer's line and the guitarist's answer. `turn` counts the show's dances from 0.
table exchange(outcome: Outcome, turn: Int) -> (Str, Str) {
  :caught  | 0      => ("¡Te pillé!", "That was a flourish.")
  :caught  | 1      => ("A solo, Lola?", "You looked lonely.")
  :caught  | 2      => ("Did you hear something?", "It was the chair.")
  :caught  | _      => ("Encore already?", "They begged for it.")
  :held    | 0 or 3 => ("¡Olé! You were watching.", "Always.")
  :held    | _      => ("So you do look up.", "Only for you.")
  :spoiled | _      => ("I meant that.", "Naturally.")
}

pub fn quip(show: Show, player: Player) -> Remark? {
  is_dancer = player == show.dancer()
  match show.dance.phase {
    :dancing(lap) => Remark {
      words: try shout(try show.dance.petals.last(), lap, is_dancer),
      at: lap.start,
    }
    :over(outcome, at) => {
      (line, answer) = exchange(outcome, show.past_dances.size)
      if is_dancer { return Remark { words: line, at: at + 500, lasts: 4500 } }
      Remark { words: answer, at: at + 1500, lasts: 3500 }
    }
    else => none
  }
}

// Whoever had the better of a petal may crow about it, but not so often as to distract.
fn shout(petal: Petal, lap: Lap, is_dancer: Bool) -> Text? {
  is_flawless = petal.count(:tight) == petal.stitches.size and petal.snags == 0
  has_earned_it = if is_dancer { petal.dancer_points() > 0 } else { is_flawless }
  if not has_earned_it { return none }
  match lap.round {
    3 => if is_dancer { "Keep up!" } else { "Is that all?" }
    5 => if is_dancer { "Catch my heels!" } else { "¡Vamos!" }
    7 => if is_dancer { "¡Toma!" } else { "Still here." }
    else => none
  }
}
