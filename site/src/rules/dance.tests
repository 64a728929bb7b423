import ./samples { heel, toe }

fn Dance.make(edit self, move: Move, at: Int) {
  @advance(at)
  @play(move, at)
}

// The count-in runs from 1700 to 3300. The first repeat's steps are due at 3676, 4052 and 4428,
// and it ends at 4804.
fn invented() -> Dance {
  var dance = Dance()
  for step in [heel(0), toe(400), heel(800)] { dance.make(:stamp(step.foot), step.at) }
  dance.advance(3300)
  dance
}

fn Dance.lap(self) -> Lap {
  :dancing(lap) = @phase else panic("nobody is dancing")
  lap
}

fn Dance.play_together(edit self, steps: [Step]) {
  for step in steps {
    @make(:stamp(step.foot), step.at)
    @make(:strum, step.at)
  }
}

// One perfect repeat, with the arm raised before its last step.
fn stopped(arm_at: Int) -> Dance {
  var dance = invented()
  dance.play_together([heel(3676), toe(4052)])
  dance.make(:raise_arm, arm_at)
  dance.play_together([heel(4428)])
  dance
}

test "a pause ends the phrase, which is counted in once and then repeated faster" {
  dance = invented()
  expect dance.lap().round == 1 and dance.petals.is_empty()
  expect dance.lap().repeat.due == [heel(3676), toe(4052), heel(4428)]
}

test "too few steps are forgotten, and the dancer starts again" {
  var dance = Dance()
  dance.play_together([heel(0), toe(300), toe(1200)])
  expect dance.phase == :inventing([toe(1200)])
}

test "both keys at once make one step, and a ninth step is left out" {
  var dance = Dance()
  for i in 0..9 { dance.play_together([heel(i * 200), toe(i * 200 + 20)]) }
  expect dance.phase == :inventing(List.filled_by(8, i => heel(i * 200)))
}

test "a guitarist who stops with the dancer keeps the petal" {
  var dance = stopped(4100)
  dance.advance(4629)
  expect dance.phase is :silent(_, 4629)
  dance.make(:strum, 6304)
  expect dance.phase == :over(:held, 6304) and dance.guitarist_points() == 3
}

test "strums into the silence unravel the last petal, and only that one" {
  var dance = invented()
  dance.play_together([heel(3676), toe(4052)])
  dance.make(:stamp(:heel), 4428)
  dance.make(:raise_arm, 4804)
  dance.play_together(dance.lap().repeat.due)
  dance.advance(6400)
  expect (dance.dancer_points(), dance.guitarist_points()) == (3, 5)
  dance.make(:strum, 6500)
  dance.make(:strum, 6800)
  expect dance.phase == :over(:caught, 6500)
  expect (dance.dancer_points(), dance.guitarist_points()) == (3 + 12, 2)
}

test "an arm raised at the last moment still gives the guitarist time to see it" {
  var dance = stopped(4428)
  dance.make(:strum, 4827)
  expect not dance.is_caught()
  dance.make(:strum, 4828)
  expect dance.is_caught()
}

test "an arm raised after the last step stops the next repeat" {
  var dance = invented()
  dance.make(:raise_arm, 4429)
  dance.advance(5000)
  expect dance.lap().round == 2
  dance.advance(60_000)
  expect dance.petals.size == 2
}

test "an arm raised before a last stamp that leans late stops that repeat, and one after it doesn't" {
  var before = invented()
  before.play_together([heel(3676), toe(4052)])
  var after = copy before

  before.make(:raise_arm, 4450)
  before.play_together([heel(4480)])
  before.advance(5000)
  expect before.phase is :silent(_, 4850)

  after.play_together([heel(4480)])
  after.make(:raise_arm, 4481)
  after.advance(5000)
  expect after.lap().round == 2
}

test "that stamp stops the repeat only if it's at most 200 ms late" {
  var dance = invented()
  dance.play_together([heel(3676), toe(4052)])
  dance.make(:raise_arm, each(4429, 4628))
  (stamp, petals) = each((4628, 1), (4629, 2))
  dance.play_together([heel(stamp)])
  dance.advance(60_000)
  expect dance.petals.size == petals
}

test "an arm that's up in time stops the repeat however late its last stamp, which can be met" {
  var dance = invented()
  dance.play_together([heel(3676), toe(4052)])
  dance.make(:raise_arm, 4428)
  dance.make(:stamp(:heel), 4780)
  dance.make(:strum, 4880)
  dance.advance(60_000)
  expect dance.petals.size == 1 and dance.guitarist_points() == 3
}

test "the latest strum that could meet the last stamp isn't in the silence" {
  var dance = invented()
  dance.make(:raise_arm, 3400)
  dance.play_together([heel(3676), toe(4052)])
  dance.make(:stamp(:heel), 4528)
  dance.make(:strum, 4628)
  dance.advance(60_000)
  expect dance.phase is :over(:held, _) and dance.guitarist_points() == 3
}

test "a strum that meets a late last stamp locks its stitch, and unravels nothing" {
  var dance = invented()
  dance.make(:raise_arm, 3400)
  dance.play_together([heel(3676), toe(4052)])
  dance.make(:stamp(:heel), 4600)
  (strum, points) = each((4640, 3), (4700, 3), (4701, 0))
  dance.make(:strum, strum)
  dance.advance(60_000)
  expect dance.guitarist_points() == points
}

test "if both play on, a strum that's just ahead of the stamp unravels nothing" {
  var dance = stopped(4100)
  dance.make(:strum, 5150)
  (stamp, outcome) = each((5156, Outcome.spoiled), (5250, Outcome.spoiled), (5251, Outcome.caught))
  dance.make(:stamp(:heel), stamp)
  expect dance.phase == :over(outcome, 5150)
}

test "a strum from before the silence isn't caught by being reported late" {
  var dance = stopped(4100)
  dance.advance(4640)
  dance.play(:strum, 4625)
  expect not dance.is_caught()
}

test "the dancer can't lure the guitar by stamping in her own silence" {
  var dance = stopped(4100)
  dance.play_together([heel(5150)])
  expect dance.phase == :over(:spoiled, 5150) and dance.guitarist_points() == 3
}

test "a phrase that isn't finished sets no trap" {
  var dance = invented()
  dance.play_together([heel(3676)])
  dance.make(:raise_arm, 3700)
  dance.make(:strum, 5150)
  expect dance.phase is :over(:spoiled, _) and dance.guitarist_points() == 1
}

test "the arm can be lowered before the repeats begin, and not after" {
  var early = Dance(), late = invented()
  for at in [3400, 3500] {
    early.make(:raise_arm, at)
    late.make(:raise_arm, at)
  }

  expect early.arm_raised_at is none and late.arm_raised_at == 3400
  expect early.arm_pressed_at is none and late.arm_pressed_at == 3400
}

test "the arm that goes up by itself wasn't pressed, even if its key is pressed afterward" {
  var dance = invented()
  dance.make(:raise_arm, 12_300)
  expect dance.arm_raised_at == 11_812 and dance.arm_pressed_at is none
}

type Gap = Int where 100 <= it < 900
type Error = Int where -100 <= it <= 100

test "two players within the allowance sew a perfect carnation" (
  first: Gap,
  second: Gap,
  more: List<Gap>,
  lean: Error,
  lag: Error,
) {
  var dance = Dance(), at = 0
  for gap in [0, first, second] + more[..min(more.size, 5)].map(gap => Int(gap)) {
    at += gap
    dance.make(:stamp(:heel), at)
  }

  dance.advance(at + 900)
  steps = dance.lap().phrase.steps.size
  var quick = 0
  for round in 1..=8 {
    dance.advance(dance.lap().end())
    expect (dance.arm_raised_at is not none) == (round == 8)
    due = dance.lap().repeat.due
    quick += due.count(step => due.any(other => 0 < step.at - other.at <= 300))
    moves = due.map(step => (Move.stamp(:heel), step.at + lean))
      + due.map(step => (Move.strum, step.at + lean + lag))
    for (move, time) in moves.sorted_by(((_, time)) => time) { dance.make(move, time) }
  }

  dance.advance(600_000)
  expect dance.petals.all(petal => petal.is_kept) and dance.phase is :over(:held, _)
  expect (dance.loop_points(), dance.guitarist_points()) == (0, 8 * steps)
  expect dance.dancer_points() == 8 * steps + quick
}

type InLastRepeat = Int where 3400 <= it <= 5200
type LastStamps = List<InLastRepeat> where it.size <= 6
type InTime = Int where 3300 <= it <= 4428

test "whatever she stamps in the last repeat, each stamp that's sewn can be met" (
  stamps: LastStamps,
  arm: InTime,
  lag: Error,
) {
  var sewn = List<Int>(), until = max(4629, arm + 400)
  for at in stamps.sorted() {
    if at < until { sewn.push(at) }
    if sewn.size >= 3 { until = max(until, sewn[2] + 101) }
  }

  var dance = invented()
  moves = [(Move.raise_arm, Int(arm))]
    + stamps.map(at => (Move.stamp(:heel), Int(at)))
    + sewn.map(at => (Move.strum, at + lag))
  for (move, time) in moves.sorted_by(((_, time)) => time) { dance.make(move, time) }
  dance.advance(60_000)
  expect dance.petals.size == 1 and dance.phase is :over(:spoiled, _)
  expect dance.petals[0].stitches[..sewn.size].map(stitch => stitch.at) == sewn
  expect dance.petals[0].count(:loose) == 0
}

test "stamping on doesn't put off the stop for longer than it takes to meet the last that's sewn" {
  var dance = invented()
  dance.make(:raise_arm, 3400)
  for at in 3678..6000 by 50 { dance.make(:stamp(:heel), at) }
  expect dance.phase == :over(:spoiled, 4628 + 101) and dance.petals[0].count(:loose) == 20
}

test "presses score by their times, in whatever order they're reported" {
  var dance = Dance()
  for step in [heel(0), toe(160), heel(639)] { dance.make(:stamp(step.foot), step.at) }
  dance.advance(3200)
  start = dance.lap().first_step_at()
  expect dance.lap().repeat.due.map(step => step.at - start) == [0, 150, 600]

  for step in each([heel(0), toe(150), heel(600)], [toe(150), heel(0), heel(600)]) {
    dance.make(:stamp(step.foot), start + step.at)
  }

  for at in each([0, 80, 600], [80, 0, 600], [600, 80, 0]) { dance.make(:strum, start + at) }
  dance.advance(dance.lap().end())
  expect dance.petals[0].is_kept
  expect (dance.dancer_points(), dance.guitarist_points()) == (0, 3)
}
