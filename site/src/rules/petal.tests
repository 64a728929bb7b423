import ./lap { Lap }
import ./phrase { Phrase, Round }
import ./samples { heel, toe }

fn three_steps() -> List<Step> { [heel(1000), toe(1500), heel(2000)] }

fn petal_of(stamps: [Step], strums: [Int]) -> Petal {
  sew(Repeat { due: three_steps(), stamps, strums })
}

fn kinds(petal: Petal) -> List<Kind> { petal.stitches.map(stitch => stitch.kind) }

fn points(petal: Petal) -> (Int, Int) { (petal.dancer_points(), petal.guitarist_points()) }

test "a strum locks the stitch that it meets, and the others hang loose" {
  petal = petal_of(three_steps(), [990, 1700, 2040])
  expect kinds(petal) == [:tight, :loose, :tight]
  expect points(petal) == (3, 2)
}

test "both players get the same allowance, early or late" {
  error = each(-101, -100, 0, 100, 101)
  is_allowed = -100 <= error <= 100
  expect petal_of([heel(1000), toe(1500 + error), heel(2000)], []).is_kept == is_allowed
  expect (petal_of(three_steps(), [1500 + error]).count(:tight) == 1) == is_allowed
}

test "the guitar follows the dancer's foot, and not the clock" {
  leaning = [heel(1000), toe(1590), heel(2000)]
  expect kinds(petal_of(leaning, [1000, 1680, 2000])) == [:tight, :tight, :tight]
  expect kinds(petal_of(leaning, [1000, 1450, 2000])) == [:tight, :loose, :tight]
}

test "one strum can't lock two quick stamps" {
  quick = [heel(1000), toe(1100), heel(1200)]
  expect kinds(sew(Repeat { due: quick, stamps: quick, strums: [1100] }))
    == [:tight, :loose, :loose]
}

test "a wrong foot, a dropped step or an added one leaves the dancer with nothing" {
  expect points(petal_of(three_steps(), [])) == (9, 0)
  expect points(petal_of([heel(1000), heel(1500), heel(2000)], [])) == (0, 0)
  expect points(petal_of([heel(1000), toe(1500)], [])) == (0, 0)
  expect points(petal_of(three_steps() + [toe(2100)], [])) == (0, 0)
}

test "the guitarist still scores when the dancer stands still" {
  petal = petal_of([], [1000, 2000])
  expect kinds(petal) == [:tight, :gap, :tight]
  expect points(petal) == (0, 2)
}

test "each strum too many is a snag that costs a point, down to nothing" {
  expect points(petal_of(three_steps(), [1000, 1250, 1500, 2000])) == (0, 2)
  mashed = petal_of(three_steps(), List.filled_by(12, i => 900 + i * 100))
  expect mashed.snags == 9 and points(mashed) == (0, 0)
}

test "partway through a repeat, a step is only missed once its allowance has run out" {
  repeat = Repeat { due: three_steps(), stamps: [heel(1000)] }
  expect repeat.is_kept_so_far(1600) and not repeat.is_kept_so_far(1601)
}

// When the steps of a phrase that was invented with these gaps are due, timed from the first.
fn due_in(round: Round, gaps: [Int]) -> List<Int> {
  invented = List.filled_by(gaps.size + 1, i => heel(gaps[..i].sum()))
  lap = Lap(Phrase.of(invented) else panic("that's no phrase"), round, 0)
  lap.repeat.due.map(step => step.at - lap.first_step_at())
}

fn on_heels(due: [Int], stamps: [Int], strums: [Int]) -> Repeat {
  Repeat { due: due.map(heel), stamps: stamps.map(heel), strums }
}

test "a strum on a dropped step scores, in a quick phrase as in a slow one" {
  (gap, due) = each((200, [0, 188, 376]), (400, [0, 376, 752]))
  expect due_in(1, [gap, gap]) == due
  petal = sew(on_heels(due, [due[0], due[2]], due))
  expect kinds(petal) == [:tight, :tight, :tight] and petal.snags == 0
  expect points(petal) == (0, 3)
}

test "a dropped step that nobody strums scores for neither" {
  petal = sew(on_heels([0, 188, 376], [0, 376], [0, 376]))
  expect kinds(petal) == [:tight, :tight, :gap] and petal.snags == 0
  expect points(petal) == (0, 2)
}

test "a strum too many is still a snag when a step is dropped" {
  petal = sew(on_heels([0, 188, 376], [0, 376], [0, 188, 376, 560]))
  expect kinds(petal) == [:tight, :tight, :tight] and petal.snags == 1
  expect points(petal) == (0, 2)
}

test "every stamp is sewn, but a petal pays at most a point a step, and snags come off after" {
  mashed = [0, 150, 300, 450, 600, 752]
  petal = sew(on_heels([0, 376, 752], mashed, mashed))
  expect kinds(petal) == List.filled(6, Kind.tight) and points(petal) == (0, 3)

  snagged = sew(on_heels([0, 376, 752], mashed, mashed + [900]))
  expect snagged.snags == 1 and points(snagged) == (0, 2)
}

test "strums on dropped steps count toward that limit" {
  petal = sew(on_heels([0, 376, 752], [0, 120], [0, 120, 376, 752]))
  expect kinds(petal) == List.filled(4, Kind.tight) and points(petal) == (0, 3)
}

test "three stamps can't stand for eight steps" {
  due = due_in(1, [200; 7])
  expect due == List.filled_by(8, i => i * 188)
  petal = sew(on_heels(due, [188, 752, 1316], due))
  expect petal.count(:tight) == 8 and points(petal) == (0, 8)
}

test "a dropped step still scores once a slower phrase has quickened" {
  due = due_in(6, [300; 3])
  expect due == [0, 192, 384, 576]
  expect points(sew(on_heels(due, due[..3], due))) == (0, 4)
}

test "a stamp that's out of time still stands for its step" {
  petal = sew(on_heels([0, 376, 752], [0, 526, 752], [0, 376, 752]))
  expect kinds(petal) == [:tight, :loose, :tight] and not petal.is_kept
  expect points(petal) == (0, 2)
}

test "a dancer who's late by more than a quick step drops nothing" {
  due = due_in(1, [100; 7])
  expect due == List.filled_by(8, i => i * 94)
  late = due.map(at => at + 100)
  petal = sew(on_heels(due, late, late))
  expect petal.is_kept and kinds(petal) == List.filled(8, Kind.tight)
  expect points(petal) == (0, 8)
}

test "a petal that's being sewn shows no gap behind a dancer who's only late" {
  repeat = on_heels([0, 94, 188, 282], [80, 174], [80])
  growing = sew_so_far(repeat, 180)
  expect growing.is_kept and kinds(growing) == [:tight, :loose, :gap, :gap]
  expect growing.stitches.map(stitch => stitch.at) == [80, 174, 188, 282]

  // Once she has missed a step, it's shown as it would be scored.
  expect sew_so_far(repeat, 289) == sew(repeat)
}

fn dropped_by(stamps: [Int]) -> List<Int> { dropped_steps(on_heels([0, 188, 376], stamps, [])) }

test "a stamp stands for the nearest step within 200 ms, or the earlier of two" {
  expect dropped_by([94]) == [188, 376] and dropped_by([95]) == [0, 376]
  expect dropped_by([-200, 576]) == [188] and dropped_by([-201, 577]) == [0, 188, 376]
}

test "both feet at once don't stand for the next step too" {
  expect dropped_by([0, 0]) == [188, 376]
}

test "a stamp for each step drops nothing, while they're all within 200 ms" {
  expect dropped_by([200, 388, 576]) == [] and dropped_by([-200, -12, 176]) == []
  expect dropped_by([201, 388, 576]) == [0]
}

test "a dropped step takes a stamp's strum only if the stamp has another" {
  due = [0, 94, 188]
  expect kinds(sew(on_heels(due, [94, 188], [94, 188]))) == [:tight, :tight, :gap]
  expect kinds(sew(on_heels(due, [94, 188], [94, 188, 288]))) == [:tight, :tight, :tight]
}

test "an exact guitarist gets every point, whichever steps an exact dancer drops" {
  gaps = each([100; 7], [200; 7], [300; 7], [100, 100, 400, 150, 100, 899, 210])
  due = due_in(each(1..=8), gaps)
  for chosen in 0..256 {
    var stamps = List<Int>()
    for i, at in due {
      if (chosen >> i) % 2 == 1 { stamps.push(at) }
    }

    expect points(sew(on_heels(due, stamps, due))) == (0, 8)
  }
}

// These gaps quicken to between 52 and 282 ms, so that a press is often near several steps.
type QuickGap = Int where 100 <= it <= 300
type Lag = Int where -100 <= it <= 100
data ExactStep { gap: QuickGap, is_stamped: Bool, lag: Lag }
type ExactSteps = List<ExactStep> where 3 <= it.size <= 8

test "so does one who's only within the allowance, in any phrase" (
  round: Round,
  steps: ExactSteps,
) {
  due = due_in(round, steps[1..].map(step => Int(step.gap)))
  var stamps = List<Int>(), strums = List<Int>()
  for i, step in steps {
    if step.is_stamped { stamps.push(due[i]) }
    strums.push(due[i] + step.lag)
  }

  expect points(sew(on_heels(due, stamps, strums.sorted()))) == (0, due.size)
}

type Time = Int where -250 <= it <= 850
type Times = List<Time> where it.size <= 6

// The most beats that can each have a strum of their own, found by trying every way.
fn most_met(beats: [Int], strums: [Int]) -> Int {
  beat = beats.first() else return 0
  var most = most_met(beats[1..], strums)
  for i, strum in strums {
    if -100 <= strum - beat <= 100 {
      most = max(most, 1 + most_met(beats[1..], strums[..i] + strums[i + 1..]))
    }
  }

  most
}

test "however wildly both play, no strum counts twice, and none is wasted" (
  round: Round,
  stamped: Times,
  strummed: Times,
) {
  (stamps, strums) = (stamped.map(at => Int(at)).sorted(), strummed.map(at => Int(at)).sorted())
  petal = sew(on_heels(due_in(round, [100, 100, 250, 150]), stamps, strums))
  expect petal.count(:tight) == most_met(petal.stitches.map(stitch => stitch.at), strums)
  expect petal.count(:loose) == stamps.size - most_met(stamps, strums)

  tight = petal.stitches.filter(stitch => stitch.kind == :tight)
  expect most_met(tight.map(stitch => stitch.at), strums) == tight.size
}
