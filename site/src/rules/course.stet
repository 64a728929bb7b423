// The course that a dance has to take, for claims to use. None of this runs. It's written from the
// rules in README.md, with its own numbers, so that a slip in the code can't change it too.
import ./dance { Dance }
import ./lap { Lap }
import ./phrase { at_pace }

pub spec fn last_due(lap: Lap) -> Int { lap.repeat.due[lap.repeat.due.size - 1].at }

pub spec fn end_of(lap: Lap) -> Int {
  lap.start + at_pace(lap.phrase.span + lap.phrase.rest, lap.round)
}

// The repeat that the dance stops after, unless the arm is pressed again. It's none while there's
// no phrase, or if the arm's time is beyond the lap that the dance has reached.
pub spec fn last_repeat(dance: Dance) -> Int? {
  match dance.phase {
    :inventing(stamps) => {
      if stamps.size < 3 { return none }
      raised = dance.arm_raised_at else return 8
      if raised < stamps[stamps.size - 1].at + 900 { 1 } else { none }
    }
    :dancing(lap) => {
      raised = dance.arm_raised_at else return 8
      if lap.round == 8 or (lap.round > 0 and raised <= last_due(lap)) { return lap.round }
      if raised < end_of(lap) { lap.round + 1 } else { none }
    }
    :silent(_, _) | :over(_, _) => dance.petals.size
  }
}

// When the phase that the dance is in has to end, if nobody presses anything.
pub spec fn deadline(dance: Dance) -> Int? {
  match dance.phase {
    :inventing(stamps) => (try stamps.last()).at + 900
    :dancing(lap) => if last_repeat(dance) == lap.round and dance.arm_raised_at is some(raised) {
      max(last_due(lap) + 201, raised + 400)
    } else {
      end_of(lap)
    }
    :silent(lap, from) => max(end_of(lap), from) + 1500
    :over(_, _) => none
  }
}

pub spec fn is_overdue(dance: Dance, now: Int) -> Bool { deadline(dance) is some(at) and at <= now }

// What the passing of time may do to a dance.
pub spec fn has_waited(before: Dance, after: Dance, now: Int) -> Bool {
  if identical(after, before) { return true }
  is_overdue(before, now)
    and (last_repeat(before) is none or last_repeat(after) == last_repeat(before))
    and if before.phase is :dancing(lap) { after.petals.size >= lap.round }
}

// An arm that's up by a repeat's last step has stopped the dance 400 ms after that step.
pub proof fn a_raised_arm_stops_the_dance(before: Dance, after: Dance, now: Int) {
  require has_waited(before, after, now) and not is_overdue(after, now)
  claim if before.phase is :dancing(lap)
      and lap.round > 0
      and before.arm_raised_at is some(raised)
      and raised <= last_due(lap)
      and now >= last_due(lap) + 400 {
    after.phase is :silent(_, _) | :over(_, _) and after.petals.size == lap.round
  }
}
