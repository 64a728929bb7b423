// One round of the phrase, laid out on the clock: half a rest, the steps, and the other half.
import ./petal { Repeat }
import ./phrase { Phrase, Round, Step, at_pace, quickened }
import ./timing { is_in_reach, reach }

pub type Lap {
  pub readonly phrase: Phrase,
  pub readonly round: Round,
  pub readonly start: Int,
  pub readonly repeat: Repeat,
}
  // What's due is the phrase, on the same feet, at this round's pace and after half a rest.
  claim @repeat.due.size == @phrase.steps.size
  claim every i, step in @phrase.steps {
    @repeat.due[i].foot == step.foot
      and @repeat.due[i].at == @start + at_pace(@phrase.rest / 2, @round) + at_pace(step.at, @round)
  }
  // It has no press from before it began.
  claim every stamp in @repeat.stamps { stamp.at >= @start }
  claim every strum in @repeat.strums { strum >= @start }

pub fn Lap.new(take phrase: Phrase, round: Round, start: Int) -> Lap {
  first = start + quickened(phrase.rest / 2, round)
  due = phrase.steps.map(step => Step { ..step, at: first + quickened(step.at, round) })
  Lap { phrase, round, start, repeat: Repeat(due) }
}

// How the lap before this one was laid out.
pub fn Lap.previous(self) -> Lap {
  proved require @round > 0
  claim result.end() == @start

  Lap(@phrase, @round - 1, @start - @phrase.length(@round - 1))
}

pub fn Lap.hear_stamp(edit self, stamp: Step) {
  if stamp.at >= @start { @repeat.add_stamp(stamp) }
}

pub fn Lap.hear_strum(edit self, at: Int) {
  if at >= @start { @repeat.add_strum(at) }
}

pub fn Lap.length(self) -> Int { @phrase.length(@round) }

pub fn Lap.end(self) -> Int { @start + @length() }

pub fn Lap.first_step_at(self) -> Int { @start + quickened(@phrase.rest / 2, @round) }

pub fn Lap.last_step_at(self) -> Int { @first_step_at() + quickened(@phrase.span, @round) }

// The phrase finishes when its last step is due, unless she turns out to stamp that step later.
pub fn Lap.finish_at(self) -> Int {
  stamp = @repeat.stamps.get(@phrase.steps.size - 1) else return @last_step_at()
  max(@last_step_at(), stamp.at)
}

// An arm whose key is pressed by this time makes this lap the last, however late that's reported.
// A stamp that's too late can't put it off.
pub fn Lap.last_call(self) -> Int {
  if is_in_reach(@finish_at(), @last_step_at()) { @finish_at() } else { @last_step_at() }
}

// Whether a stamp that's still to come could put off the last call.
pub fn Lap.awaits_last_stamp(self, now: Int) -> Bool {
  @repeat.stamps.size < @phrase.steps.size and now <= @last_step_at() + reach
}

// In the first lap the phrase is clapped back, so that both players can learn it.
pub fn Lap.is_count_in(self) -> Bool { @round == 0 }

pub proof fn each_gap_is_shorter(earlier: Lap, later: Lap, i: Int) {
  require earlier.phrase == later.phrase and earlier.round < later.round
  require 0 < i < earlier.repeat.due.size
  claim 50
    < later.repeat.due[i].at - later.repeat.due[i - 1].at
    < earlier.repeat.due[i].at - earlier.repeat.due[i - 1].at
}

// A stamp may be 100 ms from its step, and its strum 100 ms further. Both are still in this lap.
pub proof fn has_room_for_both_allowances(lap: Lap) {
  claim lap.first_step_at() == lap.repeat.due[0].at
  claim lap.last_step_at() == lap.repeat.due[lap.repeat.due.size - 1].at
  claim lap.start <= lap.first_step_at() - 200 and lap.last_step_at() + 200 < lap.end()
}
