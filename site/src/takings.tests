// Whole dances, with what the meter, the caption and the scores make of their applause. Times are
// from the first repeat's first step.
import ./caption { describe }
import ./rules/lap { Lap }
import ./rules/phrase { Phrase, Step }
import ./rules/samples { heel, toe }
import ./rules/session { Session }
import ./rules/show { Press }

// Its steps are due at 0, 376 and 752, then at 1480, 1832 and 2184, then at 2864, 3192 and 3520.
const usual = [heel(0), toe(400), heel(800)]

// `zero` is the clock's time at the first repeat's first step.
data Script { phrase: List<Step>, zero: Int, stamps: List<Step>, strums: List<Int>, arm: Int? }

// Both play exactly, and the arm goes up at the last repeat's first step.
fn exactly(steps: [Step], repeats: Int) -> Script {
  phrase = Phrase.of(steps) else panic("that's no phrase")
  var lap = Lap(phrase, 0, phrase.span + 900), due = List<Step>()
  for round in 1..=repeats {
    lap = Lap(phrase, round, lap.end())
    due += lap.repeat.due
  }

  zero = due[0].at
  stamps = due.map(step => Step { ..step, at: step.at - zero })
  strums = stamps.map(step => step.at)
  Script { phrase: steps, zero, stamps, strums, arm: lap.first_step_at() - zero }
}

// Moves the second repeat's toe, and its strum.
fn with_toe_at(repeats: Int, at: Int) -> Script {
  var script = exactly(usual, repeats)
  script.stamps[4].at = at
  script.strums[4] = at
  script
}

fn stamp(step: Step, zero: Int) -> Press {
  Press {
    player: :lola,
    key: if step.foot == :heel { :first } else { :second },
    at: zero + step.at,
  }
}

// `meter` has each figure that it changed to, and `times` says when.
data Takings { session: Session, meter: List<Int>, times: List<Int>, first_scored_at: Int? }

// The stamp that's made at `late.0` is only reported at `late.1`.
fn perform(script: Script, late: (Int, Int)? = none) -> Takings {
  zero = script.zero
  var presses = script.phrase.map(step => stamp(step, 0))
    + script.stamps.map(step => stamp(step, zero))
    + script.strums.map(at => Press { player: :mateo, key: :first, at: zero + at })
  if script.arm is some(at) {
    presses.push(Press { player: :lola, key: :arm, at: zero + at })
  }

  var reports = Map<Int, List<Press>>()
  for press in presses {
    is_late = press.player == :lola and late?.0 == press.at - zero
    at = if is_late and late is some((_, reported)) { zero + reported } else { press.at }
    reports.get_or_insert(at, []).push(press)
  }

  var seen = Takings { session: Session([], 0), meter: [], times: [], first_scored_at: none }
  for now in 0..(presses.map(press => press.at).max() else 0) + 3000 {
    seen.session.advance(now)
    for press in reports.get(now) else [] { seen.session.press(press) }
    shown = seen.session.show.dance.applause_shown()
    if shown != (seen.meter.last() else 0) {
      seen.meter.push(shown)
      seen.times.push(now - zero)
    }

    if seen.first_scored_at is none and seen.session.show.score(:lola) > 0 {
      seen.first_scored_at = now - zero
    }
  }

  seen
}

fn Takings.ending(self) -> (Text, Int, Int) {
  (describe(@session).headline, @session.show.score(:lola), @session.show.score(:mateo))
}

fn Takings.says(self, sentence: Str) -> Bool { describe(@session).detail.ends_with(". {sentence}") }

test "a clean stop pays the applause, and neither the meter nor the score gives the stop away" {
  var seen = perform(exactly(usual, 2))
  expect seen.session.show.dance.phase == :over(:held, 3676 + 4036)
  expect seen.meter == [3, 6] and seen.times == [1128, 4036] and seen.first_scored_at == 4036
  expect seen.ending() == ("A clean stop", 6, 6) and seen.says("Lola takes 6 in applause.")

  seen.session.swap_roles()
  expect seen.session.show.dance.applause_shown() == 0 and seen.session.show.score(:lola) == 6
}

test "a catch pays double, unless a stamp lets the guitarist off" {
  var script = exactly(usual, 2)
  script.strums.push(2864)
  caught = perform(script)
  expect caught.ending() == ("Caught!", 12, 3) and caught.says("Lola takes double applause: 12.")
  expect caught.meter == [3, 12] and caught.times == [1128, 2864]

  let_off = perform(Script { ..script, stamps: script.stamps + [heel(2964)] })
  expect let_off.ending() == ("No trap", 0, 6) and let_off.says("No applause for Lola.")
  expect let_off.meter == [3, 12, 0]

  too_late = perform(Script { ..script, stamps: script.stamps + [heel(2965)] })
  expect too_late.ending() == ("Caught!", 12, 3) and too_late.meter == [3, 12]
}

test "a step that's over 100 ms out earns no applause, and one that's over 200 ms out loses it" {
  (at, meter, times) = each<(Int, List<Int>, List<Int>)>(
    (1932, [3, 6, 9], [1128, 2536, 5348]),
    (1933, [3, 6], [1128, 5348]),
    (2032, [3, 6], [1128, 5348]),
    (2033, [3, 0, 3], [1128, 2536, 5348]),
  )

  ending = ("A clean stop", meter[meter.size - 1], 9)
  prompt = perform(with_toe_at(3, at))
  expect prompt.meter == meter and prompt.times == times and prompt.ending() == ending
  expect perform(with_toe_at(3, at), late: (at, 2600)).ending() == ending
}

test "the meter is put right by a step that's reported late" {
  seen = perform(with_toe_at(3, 1932), late: (1932, 2600))
  expect seen.meter == [3, 0, 6, 9] and seen.times == [1128, 2536, 2600, 5348]
}

test "a ragged last repeat adds nothing, but its catch doubles what she had" {
  var script = with_toe_at(2, 1982)
  script.strums.push(2864)
  expect perform(script).ending() == ("Caught!", 6, 3)
}

test "a stop with nothing at stake pays nothing, even for a catch" {
  var script = exactly(usual, 1)
  script.stamps[1].at += 150
  if each(false, true) { script.strums.push(1480) }
  seen = perform(script)
  expect seen.ending().0 != "No trap" and seen.ending().1 == 0
  expect seen.says("No applause for Lola.") and seen.meter == []
}

test "her loops are hers whether or not the applause is paid" {
  var script = exactly(usual, 2)
  script.strums.remove_range(0, 3)
  expect perform(script).ending() == ("A clean stop", 15, 3)
  script.stamps.truncate(5)
  expect perform(script).ending() == ("No trap", 9, 3)
}

test "steps earn more once the pace has made them quick" {
  seen = perform(Script { ..exactly(usual, 8), arm: none })
  expect seen.meter == [3, 6, 9, 12, 17, 22, 27, 32] and seen.ending() == ("A clean stop", 32, 24)
}

test "steps that were invented alike may be due a millisecond either side of quick" {
  script = exactly([heel(0), toe(320), heel(640)], 1)
  expect script.strums == [0, 300, 601] and perform(script).ending() == ("A clean stop", 4, 3)
}

test "the most daring dance earns 15 a repeat" {
  var script = exactly(List.filled_by(8, i => heel(i * 180)), 8)
  seen = perform(script)
  expect seen.meter == List.filled_by(8, i => 15 * (i + 1))
  expect seen.ending() == ("A clean stop", 120, 64)
  script.strums.push(script.strums[63] + 500)
  expect perform(script).ending() == ("Caught!", 240, 56)
}

test "the computer earns applause by the same rules" {
  var session = Session([:lola, :mateo], each(0..6))
  session.advance(30_000)
  dance = session.show.dance
  earned = dance.petals.sum(petal => petal.steps + petal.quick_steps)
  expect earned >= 25
  expect session.show.score(:lola) - dance.loop_points()
    == earned * (if dance.is_caught() { 2 } else { 1 })
}
