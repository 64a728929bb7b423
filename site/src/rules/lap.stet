// One round of the phrase, laid out on the clock: half a rest, the steps, and the other half.
import ./petal { Repeat }
import ./phrase { Phrase, Round, Step, quickened }

pub data Lap { phrase: Phrase, round: Round, start: Int, repeat: Repeat }

pub fn Lap.new(take phrase: Phrase, round: Round, start: Int) -> Lap {
  first = start + quickened(phrase.rest / 2, round)
  due = phrase.steps.map(step => Step { ..step, at: first + quickened(step.at, round) })
  Lap { phrase, round, start, repeat: Repeat(due) }
}

pub fn Lap.length(self) -> Int { @phrase.length(@round) }

pub fn Lap.end(self) -> Int { @start + @length() }

pub fn Lap.first_step_at(self) -> Int { @start + quickened(@phrase.rest / 2, @round) }

pub fn Lap.last_step_at(self) -> Int { @first_step_at() + quickened(@phrase.span, @round) }

// In the first lap the phrase is clapped back, so that both players can learn it.
pub fn Lap.is_count_in(self) -> Bool { @round == 0 }
