// One dance, from the first stamp of its phrase to the silence at its end.
import ./applause { at_stake, earns_flourish, points_for_a_flourish }
import ./arm { Arm }
import ./course {
  applause_owed, built_up, called_at, deadline, ends_in_flourish, final_stake, has_heard,
  has_waited, is_current, is_overdue, last_due, last_repeat, must_end_with, next_repeat, pressed_at,
  up_since,
}
import ./lap { Lap }
import ./petal { Petal, Repeat, finishes, sew }
import ./phrase {
  Foot, Phrase, Step, are_spaced, closing_pause, most_repeats, most_steps, shortest_gap,
}
import ./timing { allowance, is_in_time }

// The arm is up for at least this long before a strum can unravel anything.
const warning = 400

// The silence runs this far into the repeat that never comes.
const silence_length = 1500

// An arm's warning depends on how late its press was reported.
pub type Move = stamp(Foot) | strum | raise_arm(late_by: Size)

// A stop is spoiled if the dancer doesn't finish her phrase, or stamps in her own silence.
pub table Outcome | applause_times: Int {
  held            | 1
  caught          | 2
  spoiled         | 0
}

pub type Phase =
  | inventing(stamps: List<Step>)
  | dancing(lap: Lap)
  | silent(lap: Lap, from: Int)
  | over(outcome: Outcome, at: Int)

pub type Dance {
  pub readonly phase: Phase,
  pub readonly petals: List<Petal>,
  pub readonly arm: Arm = :down(0),
  // It's private, so that nothing can show it until it's paid.
  has_flourish: Bool = false,
  // The repeats that have been danced, which only claims need.
  pub readonly repeats: ProofOnly<List<Repeat>> = proof_only([]),
}
  // Every petal was sewn from what the players did in its repeat.
  claim @petals.size == @repeats.size and every i in 0..@petals.size {
    sew(@repeats[i]) returns _ and @petals[i] == sew(@repeats[i])
  }
  // Every stop is signaled, and in good time.
  claim match @phase {
    :inventing(_) => true
    :dancing(lap) => lap.round < most_repeats or @arm is not :down(_)
    :silent(_, at) | :over(_, at) => up_since(@arm) is some(raised) and raised + 400 <= at
  }
  claim if @arm is :pressed(at, up_at) { at <= up_at }
  // No strum in the silence is in time with a stamp that she has made.
  claim if @phase is :silent(lap, from) {
    every stamp in lap.repeat.stamps { stamp.at + 100 < from }
  }
  // However the dance ends, every stamp of its last repeat could be met for its whole allowance.
  claim if @phase is :silent(_, at) | :over(_, at) {
    @repeats.last() is some(repeat) and every stamp in repeat.stamps { stamp.at + 100 < at }
  }
  // No trap is set, nobody is caught and no stop is clean, unless she finished the last repeat.
  claim if @phase is :silent(_, _) | :over(:caught | :held, _) {
    @repeats.last() is some(repeat) and finishes(repeat)
  }
  // A flourish is settled as the dance stops.
  claim @has_flourish
    == (@phase is :silent(_, _) | :over(_, _) and ends_in_flourish(@repeats, pressed_at(@arm)))
  // There's one petal for each repeat that has been danced.
  claim match @phase {
    :inventing(_) => @petals.size == 0
    :dancing(lap) => @petals.size == max(lap.round - 1, 0)
    :silent(lap, _) => 1 <= @petals.size == lap.round
    :over(_, _) => 1 <= @petals.size <= most_repeats
  }
  claim if @phase is :inventing(stamps) { stamps.size <= 8 and are_spaced(stamps) }

pub fn Dance.new() -> Dance { Dance { phase: :inventing([]), petals: [] } }

pub fn Dance.is_caught(self) -> Bool { @phase is :over(:caught, _) }

pub fn Dance.dancer_points(self) -> Int { @loop_points() + @applause_paid() }

pub fn Dance.loop_points(self) -> Int { @petals.sum(petal => petal.dancer_points()) }

// This follows from how the dance ended, so it's put right whenever that is.
pub fn Dance.applause_paid(self) -> Int {
  claim result == applause_owed(self)

  // She's paid only if she finished the phrase and stopped dead.
  claim if result != 0 {
    @phase is :over(:held | :caught, _) and @repeats.last() is some(last) and finishes(last)
  }

  :over(outcome, _) = @phase else return 0
  outcome.applause_times
    * (at_stake(@petals) + (if @has_flourish { points_for_a_flourish } else { 0 }))
}

pub fn Dance.is_flourish_paid(self) -> Bool {
  claim result
    == (@phase is :over(:held | :caught, _) and ends_in_flourish(@repeats, pressed_at(@arm)))

  @has_flourish and @applause_paid() > 0
}

// The last petal has no tally until the dance is over, since an early one would give the stop away.
pub fn Dance.tallied_petals(self) -> [Petal] {
  if @phase is :silent(_, _) { @petals[..@petals.size - 1] } else { @petals }
}

// The figure on the meter.
pub fn Dance.applause_shown(self) -> Int {
  // In the silence it stays as it was during the last repeat.
  claim result == match @phase {
    :inventing(_) => 0
    :dancing(lap) | :silent(lap, _) => built_up(@repeats[..max(lap.round - 1, 0)])
    :over(_, _) => applause_owed(self)
  }

  if @phase is :over(_, _) { @applause_paid() } else { at_stake(@tallied_petals()) }
}

pub fn Dance.guitarist_points(self) -> Int {
  @petals.sum(petal => petal.guitarist_points()) - @unraveled_points()
}

pub fn Dance.unraveled_points(self) -> Int {
  if @is_caught() { @petals[@petals.size - 1].guitarist_points() } else { 0 }
}

// When the dancer stops dead, if that's at the end of this lap. It waits for any strum that could
// meet a stamp.
pub fn Dance.stop_in(self, lap: Lap) -> Int? {
  cutoff = try @cutoff_in(lap)
  latest = lap.repeat.stamps.last() else return cutoff
  max(cutoff, latest.at + allowance + 1)
}

// If this lap is the last, it sews no stamp from this time on, or she could stamp on for ever.
fn Dance.cutoff_in(self, lap: Lap) -> Int? {
  (called, raised) = (try @arm.called_at(), try @arm.up_at())
  if lap.is_count_in() or (called > lap.last_call() and lap.round < most_repeats) { return none }

  // The last stamp may be late, and the strum that meets it later still.
  last_stamp = max(lap.last_step_at() + allowance, lap.finish_at())
  max(last_stamp + allowance + 1, raised + warning)
}

// Whether the arm has settled which repeat is the last, and its first step is still to come.
pub fn Dance.has_one_more(self, now: Int) -> Bool {
  claim if is_current(self, now) { result == must_end_with(self, next_repeat(self, now), now) }

  :dancing(lap) = @phase else return false
  if lap.is_count_in() or not @arm.is_up() { return false }
  if @stop_in(lap) is none { not lap.awaits_last_stamp(now) } else { now < lap.first_step_at() }
}

// Lets time pass.
pub fn Dance.advance(edit self, now: Int) {
  // Waiting never unravels anything.
  claim @is_caught() == old @is_caught()

  // Nor does it change a dance that's over, or pay its applause again.
  claim if (old @phase) is :over(_, _) { identical(self, old self) }

  // The arm that goes up by itself is never taken for one that she raised.
  claim @arm is not :pressed(_, _) or @arm == old @arm

  // No phase ends early or outlasts its time, and the dance stops after the repeat that the arm
  // chose.
  claim has_waited(old self, self, now) and not is_overdue(self, now)

  while @next_change() is some(at) and at <= now { @change(at) }
}

// When the phase will end by itself, if it will.
fn Dance.next_change(self) -> Int? {
  claim result == deadline(self)

  match @phase {
    :inventing(stamps) => (try stamps.last()).at + closing_pause
    :dancing(lap) => @stop_in(lap) else lap.end()
    :silent(lap, from) => max(lap.end(), from) + silence_length
    :over(_, _) => none
  }
}

fn Dance.change(edit self, at: Int) {
  proved require @next_change() == some(at)
  claim has_waited(old self, self, at)

  // The pause makes her stamps the phrase, which is counted in at once, unless they're too few.
  claim if (old @phase) is :inventing(stamps) {
    if stamps.size < 3 {
      @phase == :inventing([]) and @arm is :down(_)
    } else {
      @phase is :dancing(lap)
        and Phrase.of(stamps) == lap.phrase
        and lap.round == 0
        and lap.start == at
    }
  }

  // A lap runs straight into the next, unless it's the last. That sets a trap just if it was
  // finished.
  claim if (old @phase) is :dancing(lap) {
    if last_repeat(old self) != lap.round {
      @phase is :dancing(next)
        and next.phrase == lap.phrase
        and next.round == lap.round + 1
        and next.start == at
    } else if finishes(lap.repeat) {
      @phase == :silent(lap, at)
    } else {
      @phase == :over(:spoiled, at)
    }
  }

  // The arm goes up by itself as the eighth repeat begins, and no sooner.
  claim if (old @phase) is :dancing(lap) {
    if lap.round == 7 and (old @arm) is :down(_) {
      @arm == :by_itself(at)
    } else {
      @arm == old @arm
    }
  }

  claim if (old @phase) is :silent(_, _) { @phase == :over(:held, at) }

  match copy @phase {
    :inventing(stamps) => if Phrase.of(stamps) is some(phrase) {
      @phase = :dancing(Lap(phrase, 0, at))
    } else {
      self = Dance()
    }
    :dancing(lap) => {
      is_stopping = @stop_in(lap) is not none
      if not lap.is_count_in() {
        @petals.push(sew(lap.repeat))
        @repeats = proof_only(@repeats + [lap.repeat])
      }

      if is_stopping {
        @has_flourish = @arm is :pressed(pressed, _) and earns_flourish(lap.repeat, pressed)
        @phase = if lap.repeat.is_finished() { :silent(lap, at) } else { :over(:spoiled, at) }
        return
      }

      // A full carnation ends the dance, and that stop is signaled like any other.
      if lap.round + 1 == most_repeats and not @arm.is_up() { @arm = :by_itself(at) }
      @phase = :dancing(Lap(lap.phrase, lap.round + 1, at))
    }
    :silent(_, _) => @phase = :over(:held, at)
    :over(_, _) => return
  }
}

// Makes a player's move. The dance should first be advanced to its time.
pub fn Dance.play(edit self, move: Move, at: Int) {
  // A strum into the silence unravels the guitarist's last petal, and nothing else does. Only a
  // stamp that's in time with that strum gives it back.
  spec is_trapped = move == :strum and (old @phase) is :silent(_, from) and at >= from
  spec is_let_off =
    move is :stamp(_) and (old @phase) is :over(:caught, strum) and -100 <= at - strum <= 100
  claim @is_caught() == ((old @is_caught() or is_trapped) and not is_let_off)
  claim @loop_points() == old @loop_points()
  claim @guitarist_points()
    == old @guitarist_points()
      - (if is_trapped { @petals[@petals.size - 1].guitarist_points() } else { 0 })
      + (if is_let_off { @petals[@petals.size - 1].guitarist_points() } else { 0 })

  // Only that strum pays applause, and only that stamp takes it back. No move pays it again.
  claim applause_owed(self)
    == if is_trapped {
      2 * final_stake(old self)
    } else if is_let_off {
      0
    } else {
      applause_owed(old self)
    }

  // Nor is the guitarist left caught by a strum that was in time with the stamp after it.
  claim if move is :stamp(_) and @phase is :over(:caught, strum) { (strum - at).abs() > 100 }

  // A dancer who has pressed her arm's key and finishes the phrase is never made to dance it again.
  claim if move is :stamp(_)
      and @phase is :dancing(lap)
      and called_at(self) is some(called)
      and lap.round > 0
      and at >= max(lap.start, called)
      and lap.repeat.stamps.size == lap.repeat.due.size
      and every stamp in lap.repeat.stamps { stamp.at <= last_due(lap) + 200 } {
    last_repeat(self) == lap.round
  }

  claim has_heard(old self, self, move, at)

  match move {
    :stamp(foot) => @stamp(Step { foot, at })
    :strum => @strum(at)

    // Until the repeats begin, a second press lowers the arm, since people try their keys out.
    :raise_arm(late_by) => @arm.press(at, late_by, @is_warming_up())
  }
}

// A busy page can report a key late. One from before the phase began doesn't count against it.
fn Dance.stamp(edit self, step: Step) {
  if @phase is :dancing(lap) and @cutoff_in(lap) is some(cutoff) and step.at >= cutoff { return }

  match edit @phase {
    :inventing(stamps) => if has_room(stamps, step.at) { stamps.push(step) }
    :dancing(lap) => lap.hear_stamp(step)
    :silent(_, from) => if step.at >= from { @phase = :over(:spoiled, step.at) }

    // She hadn't stopped after all, and the strum was only a little ahead of her.
    :over(:caught, strum) => if is_in_time(strum, step.at) { @phase = :over(:spoiled, strum) }
    :over(_, _) => return
  }
}

fn has_room(stamps: [Step], at: Int) -> Bool {
  last = stamps.last() else return true
  stamps.size < most_steps and at - last.at >= shortest_gap
}

fn Dance.strum(edit self, at: Int) {
  match edit @phase {
    :dancing(lap) => lap.hear_strum(at)
    :silent(_, from) => if at >= from { @phase = :over(:caught, at) }
    else => return
  }
}

// Whether the repeats have yet to begin.
pub fn Dance.is_warming_up(self) -> Bool {
  @phase is :inventing(_) or (@phase is :dancing(lap) and lap.is_count_in())
}
