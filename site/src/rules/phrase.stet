// The phrase that a dancer invents, and how it quickens. All times are in milliseconds.
import ./course { quick_steps_in }

pub const fewest_steps = 3
pub const most_steps = 8

// Two stamps that are closer than this are one fumbled press.
pub const shortest_gap = 100

// Standing still for this long ends the phrase that's being invented.
pub const closing_pause = 900

// Even at the fastest pace, this leaves room for a late strum and then an early one.
const shortest_rest = 800

pub const most_repeats = 8

// A step that's due within this long of the one before it is quick.
pub const quick_gap = 300

// Round 0 is the phrase as it was invented, and the later rounds are its repeats.
pub type Round = Int where 0 <= it <= most_repeats

pub type Foot = heel | toe
pub data Step { foot: Foot, at: Int }

// The steps are timed from the first. `rest` lies between the last step and the next repeat.
pub type Phrase { pub readonly steps: List<Step>, pub readonly span: Int, pub readonly rest: Int }
  claim fewest_steps <= @steps.size <= most_steps
  claim @span >= 0 and 800 <= @rest < 800 + @span
  claim are_spaced(@steps) and @steps[0].at == 0 and @steps[@steps.size - 1].at == @span

// The steps are in order of time, and at least 100 ms apart.
pub spec fn are_spaced(steps: [Step]) -> Bool {
  every j in 0..steps.size {
    every i in 0..j { steps[i].at + 100 <= steps[j].at }
  }
}

pub fn is_quick(steps: [Step], i: Int) -> Bool {
  i > 0 and steps[i].at - steps[i - 1].at <= quick_gap
}

pub fn count_quick(steps: [Step]) -> Size {
  claim result == quick_steps_in(steps)

  var count = 0
  for i in 0..steps.size {
    if is_quick(steps, i) { count += 1 }
  }

  count
}

pub fn Phrase.of(stamps: [Step]) -> Phrase? {
  proved require are_spaced(stamps)
  claim (result is not none) == (3 <= stamps.size <= 8)

  // It's the dancer's own phrase, with her feet and her timing.
  claim if result is some(phrase) {
    phrase.steps.size == stamps.size and every i, step in phrase.steps {
      step.foot == stamps[i].foot and step.at == stamps[i].at - stamps[0].at
    }
  }

  if not (fewest_steps <= stamps.size <= most_steps) { return none }
  first = stamps[0].at
  Phrase {
    steps: stamps.map(stamp => Step { ..stamp, at: stamp.at - first }),
    span: stamps[stamps.size - 1].at - first,
    rest: rest_after(longest_gap(stamps)),
  }
}

fn longest_gap(stamps: [Step]) -> Int {
  var longest = 0
  for i in 1..stamps.size { longest = max(longest, stamps[i].at - stamps[i - 1].at) }
  longest
}

// The rest is a whole number of the dancer's own beats, so that the repeats keep her pulse.
fn rest_after(gap: Int) -> Int {
  beat = max(gap, shortest_gap)
  shortest_rest.ceil_div(beat) * beat
}

// How long a part of the phrase takes in a round.
pub fn quickened(time: Int, round: Round) -> Int {
  claim result == at_pace(time, round)

  time * (100 - 6 * round) / 100
}

// Each round takes off another 6% of the time that was invented.
pub spec fn at_pace(time: Int, round: Round) -> Int { time * (100 - 6 * round) / 100 }

// The time from a round's first step to where the next would fall at the same pace.
pub fn Phrase.length(self, round: Round) -> Int { quickened(@span + @rest, round) }

pub proof fn each_repeat_is_faster(phrase: Phrase, earlier: Round, later: Round) {
  claim if earlier < later { 0 < phrase.length(later) < phrase.length(earlier) }
}
