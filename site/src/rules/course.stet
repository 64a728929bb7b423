// The course that a dance has to take, for claims to use. None of this runs. It's written from the
// rules in README.md, with its own numbers, so that a slip in the code can't change it too.
import ./arm { Arm }
import ./dance { Dance, Move }
import ./lap { Lap }
import ./petal { Repeat, finishes, is_latest, keeps_to }
import ./phrase { Step, at_pace }

pub spec fn last_due(lap: Lap) -> Int { lap.repeat.due[lap.repeat.due.size - 1].at }

// The last step's time, or that of the stamp which made up the phrase's number if that's later.
pub spec fn finish_of(lap: Lap) -> Int {
  (stamps, steps) = (lap.repeat.stamps, lap.repeat.due.size)
  if stamps.size < steps { last_due(lap) } else { max(last_due(lap), stamps[steps - 1].at) }
}

pub spec fn end_of(lap: Lap) -> Int {
  lap.start + at_pace(lap.phrase.span + lap.phrase.rest, lap.round)
}

// When she pressed the key that raised the arm, unless it's down or went up by itself.
pub spec fn pressed_at(arm: Arm) -> Int? {
  if arm is :pressed(at, _) { at } else { none }
}

// When the arm's warning began.
pub spec fn up_since(arm: Arm) -> Int? {
  if arm is :pressed(_, since) | :by_itself(since) { since } else { none }
}

// When the stop was called: by the arm's key, however late that was reported, or by the arm's going
// up by itself.
pub spec fn called_at(dance: Dance) -> Int? {
  if dance.arm is :by_itself(at) { at } else { pressed_at(dance.arm) }
}

// The repeat that the dance stops after, unless the arm is pressed again. It's none while there's
// no phrase, or if the arm's time is beyond the lap that the dance has reached.
pub spec fn last_repeat(dance: Dance) -> Int? {
  match dance.phase {
    :inventing(stamps) => {
      if stamps.size < 3 { return none }
      called = called_at(dance) else return 8
      if called < stamps[stamps.size - 1].at + 900 { 1 } else { none }
    }
    :dancing(lap) => {
      called = called_at(dance) else return 8
      is_in_time = called <= last_due(lap) or called <= finish_of(lap) <= last_due(lap) + 200
      if lap.round == 8 or (lap.round > 0 and is_in_time) { return lap.round }
      if called < end_of(lap) { lap.round + 1 } else { none }
    }
    :silent(_, _) | :over(_, _) => dance.petals.size
  }
}

// The time from which the repeat that's being danced takes no more stamps, if it's the last.
spec fn cutoff(dance: Dance) -> Int? {
  :dancing(lap) = dance.phase else return none
  if last_repeat(dance) != lap.round { return none }
  max(max(last_due(lap) + 201, finish_of(lap) + 101), (try up_since(dance.arm)) + 400)
}

// When the phase that the dance is in has to end, if nobody presses anything.
pub spec fn deadline(dance: Dance) -> Int? {
  match dance.phase {
    :inventing(stamps) => (try stamps.last()).at + 900
    :dancing(lap) => {
      soonest = cutoff(dance) else return end_of(lap)
      if lap.repeat.stamps.last() is some(stamp) { max(soonest, stamp.at + 101) } else { soonest }
    }
    :silent(lap, from) => max(end_of(lap), from) + 1500
    :over(_, _) => none
  }
}

pub spec fn is_overdue(dance: Dance, now: Int) -> Bool { deadline(dance) is some(at) and at <= now }

// What the passing of time may do to a dance. The repeat that was under way is sewn as it stood,
// and any that come after it have no presses. Nor does the arm gain one.
pub spec fn has_waited(before: Dance, after: Dance, now: Int) -> Bool {
  if identical(after, before) { return true }
  begun = repeats_begun(before)
  is_overdue(before, now)
    and (last_repeat(before) is none or last_repeat(after) == last_repeat(before))
    and after.is_caught() == before.is_caught()
    and (pressed_at(after.arm) == pressed_at(before.arm)
      or (last_repeat(before) is none and pressed_at(after.arm) is none))
    and after.repeats.size >= begun.size
    and (every i, repeat in after.repeats {
      if i < begun.size { repeat == begun[i] } else { is_blank(repeat) }
    })
    and if after.phase is :dancing(lap) { lap.start <= now and is_blank(lap.repeat) }
}

// Two waits are like one, so the frames may cut the time up as they like.
pub proof fn waits_add_up(first: Dance, second: Dance, third: Dance, earlier: Int, later: Int) {
  claim if earlier <= later
      and has_waited(first, second, earlier)
      and has_waited(second, third, later) {
    has_waited(first, third, later)
  }
}

spec fn repeats_begun(dance: Dance) -> [Repeat] {
  if dance.phase is :dancing(lap) and lap.round > 0 {
    dance.repeats + [lap.repeat]
  } else {
    dance.repeats
  }
}

spec fn is_blank(repeat: Repeat) -> Bool { repeat.stamps.is_empty() and repeat.strums.is_empty() }

// What a move does to a dance. It never changes a repeat that has been sewn.
pub spec fn has_heard(before: Dance, after: Dance, move: Move, at: Int) -> Bool {
  after.repeats == before.repeats
    and has_moved_arm(before, after.arm, move, at)
    and match (before.phase, move) {
      (:inventing(stamps), :stamp(foot))
        if stamps.size < 8 and every stamp in stamps { stamp.at + 100 <= at } =>
          after.phase is :inventing(longer) and longer == stamps + [Step { foot, at }]
      (:dancing(_), :stamp(_)) if cutoff(before) is some(from) and at >= from =>
        after.phase == before.phase
      (:dancing(lap), _) if at >= lap.start =>
        after.phase is :dancing(next) and has_added(lap, next, move, at)
      (:silent(_, from), :stamp(_)) if at >= from => after.phase == :over(:spoiled, at)
      (:silent(_, from), :strum) if at >= from => after.phase == :over(:caught, at)
      (:over(:caught, strum), :stamp(_)) if -100 <= at - strum <= 100 =>
        after.phase == :over(:spoiled, strum)
      else => after.phase == before.phase
    }
}

// Only the arm's key moves the arm, and once the repeats have begun it can't be lowered. The press
// that raises it is kept with its own time. It goes up no earlier than 100 ms before that press was
// reported, or than any press before it could have raised it.
spec fn has_moved_arm(before: Dance, after: Arm, move: Move, at: Int) -> Bool {
  :raise_arm(late_by) = move else return after == before.arm
  soonest = max(at, at + late_by - 100)
  may_lower = before.phase is :inventing(_) or (before.phase is :dancing(lap) and lap.round == 0)
  match before.arm {
    :down(held_until) =>
      after is :pressed(pressed, since) and pressed == at and since == max(soonest, held_until)
    :pressed(_, since) | :by_itself(since) if may_lower =>
      after is :down(held_until) and held_until == max(soonest, since)
    else => after == before.arm
  }
}

// The lap gains this one press, with its own time and foot, and nothing else about it changes.
spec fn has_added(before: Lap, after: Lap, move: Move, at: Int) -> Bool {
  (stamps, strums) = (before.repeat.stamps, before.repeat.strums)
  after.phrase == before.phrase
    and after.round == before.round
    and after.start == before.start
    and match move {
      :stamp(foot) => is_permutation(after.repeat.stamps, stamps + [Step { foot, at }])
        and (if is_latest(at, stamps) { after.repeat.stamps == stamps + [Step { foot, at }] })
        and after.repeat.strums == strums
      :strum => is_permutation(after.repeat.strums, strums + [at]) and after.repeat.stamps == stamps
      :raise_arm(_) => after.repeat == before.repeat
    }
}

// An arm that's pressed by a repeat's last step has stopped the dance 400 ms after that step or
// after it goes up, or 101 ms after the latest stamp that's sewn if that's later.
pub proof fn a_raised_arm_stops_the_dance(before: Dance, after: Dance, now: Int) {
  require has_waited(before, after, now) and not is_overdue(after, now)
  claim if before.phase is :dancing(lap)
      and lap.round > 0
      and up_since(before.arm) is some(raised)
      and called_at(before) is some(called)
      and called <= last_due(lap)
      and now >= max(last_due(lap), raised) + 400
      and is_latest(now - 101, lap.repeat.stamps) {
    after.phase is :silent(_, _) | :over(_, _) and after.petals.size == lap.round
  }
}

// The dance has been brought up to this time, and has no stamp or arm from after it.
pub spec fn is_current(dance: Dance, now: Int) -> Bool {
  not is_overdue(dance, now)
    and (if up_since(dance.arm) is some(raised) { raised <= now })
    and if dance.phase is :dancing(lap) { is_latest(now, lap.repeat.stamps) }
}

// The earliest repeat whose first step isn't yet due.
pub spec fn next_repeat(dance: Dance, now: Int) -> Int {
  :dancing(lap) = dance.phase else return dance.petals.size + 1
  if now < lap.repeat.due[0].at { max(lap.round, 1) } else { lap.round + 1 }
}

// This repeat is the last, and no press that's made from now on can change that.
pub spec fn must_end_with(dance: Dance, round: Int, now: Int) -> Bool {
  last_repeat(dance) == round and match dance.phase {
    :inventing(_) => false
    :dancing(lap) => {
      may_yet_finish = lap.repeat.stamps.size < lap.repeat.due.size and now <= last_due(lap) + 200
      lap.round > 0
        and dance.arm is not :down(_)
        and is_latest(now, lap.repeat.stamps)
        and (lap.round == round or not may_yet_finish)
    }
    :silent(_, _) | :over(_, _) => true
  }
}

// Time has passed until `at`, or a press that was made then has been heard.
spec fn follows(before: Dance, after: Dance, at: Int) -> Bool {
  has_waited(before, after, at) or any move: Move { has_heard(before, after, move, at) }
}

// After "Once more", whatever is pressed in order of time, the next repeat is the last. Until its
// petal is sewn, there's no silence and nobody is caught.
pub proof fn once_more_is_kept(dances: [Dance], times: [Int]) {
  require dances.size == times.size > 0
  require is_current(dances[0], times[0]) and dances[0].has_one_more(times[0])
  require every i in 1..dances.size {
    times[i - 1] <= times[i] and follows(dances[i - 1], dances[i], times[i])
  }

  spec promised = next_repeat(dances[0], times[0])
  spec last = dances.size - 1
  claim must_end_with(dances[last], promised, times[last])
  claim match dances[last].phase {
    :inventing(_) => false
    :dancing(lap) => lap.round <= promised
    :silent(_, _) | :over(_, _) => dances[last].petals.size == promised
  }

  if last > 0 {
    once_more_is_kept(dances[..last], times[..last])
    the_end_stays_put(dances[last - 1], dances[last], promised, times[last - 1], times[last])
  }
}

proof fn the_end_stays_put(before: Dance, after: Dance, round: Int, now: Int, at: Int) {
  require must_end_with(before, round, now) and now <= at and follows(before, after, at)
  claim must_end_with(after, round, at)
}

pub spec fn quick_steps_in(due: [Step]) -> Int {
  range_list(0, due.size).count(i => i > 0 and due[i].at <= due[i - 1].at + 300)
}

// The applause that's at stake after these repeats.
pub spec fn built_up(repeats: [Repeat]) -> Int {
  last = repeats.last() else return 0
  if not finishes(last) { return 0 }
  gain = if keeps_to(last.due, last.stamps) { last.due.size + quick_steps_in(last.due) } else { 0 }
  built_up(repeats[..repeats.size - 1]) + gain
}

// She kept to the last of these repeats, and raised her arm after its next-to-last step was due.
pub spec fn ends_in_flourish(repeats: [Repeat], arm_pressed_at: Int?) -> Bool {
  repeats.last() is some(last)
    and keeps_to(last.due, last.stamps)
    and arm_pressed_at is some(pressed)
    and last.due.size >= 2
    and last.due[last.due.size - 2].at < pressed
}

// What's at stake once the dance has stopped.
pub spec fn final_stake(dance: Dance) -> Int {
  built_up(dance.repeats)
    + (if ends_in_flourish(dance.repeats, pressed_at(dance.arm)) { 10 } else { 0 })
}

pub spec fn applause_owed(dance: Dance) -> Int {
  match dance.phase {
    :over(:held, _) => final_stake(dance)
    :over(:caught, _) => 2 * final_stake(dance)
    else => 0
  }
}
