import ./samples { heel, toe }

fn three_steps() -> List<Step> { [heel(1000), toe(1500), heel(2000)] }

fn petal_of(stamps: [Step], strums: [Int]) -> Petal {
  sew(Repeat { due: three_steps(), stamps, strums })
}

fn kinds(petal: Petal) -> List<Kind> { petal.stitches.map(stitch => stitch.kind) }

fn points(petal: Petal) -> (Int, Int) { (petal.dancer_points(), petal.guitarist_points()) }

test "a strum locks the stitch that it meets, and the others hang loose" {
  petal = petal_of(three_steps(), [990, 1700, 2040])
  expect kinds(petal) == [:tight, :loose, :tight]
  expect points(petal) == (3, 2)
}

test "both players get the same allowance, early or late" {
  error = each(-101, -100, 0, 100, 101)
  is_allowed = -100 <= error <= 100
  expect petal_of([heel(1000), toe(1500 + error), heel(2000)], []).is_kept == is_allowed
  expect (petal_of(three_steps(), [1500 + error]).count(:tight) == 1) == is_allowed
}

test "the guitar follows the dancer's foot, and not the clock" {
  leaning = [heel(1000), toe(1590), heel(2000)]
  expect kinds(petal_of(leaning, [1000, 1680, 2000])) == [:tight, :tight, :tight]
  expect kinds(petal_of(leaning, [1000, 1450, 2000])) == [:tight, :loose, :tight]
}

test "one strum can't lock two quick stamps" {
  quick = [heel(1000), toe(1100), heel(1200)]
  expect kinds(sew(Repeat { due: quick, stamps: quick, strums: [1100] }))
    == [:tight, :loose, :loose]
}

test "a wrong foot, a dropped step or an added one leaves the dancer with nothing" {
  expect points(petal_of(three_steps(), [])) == (9, 0)
  expect points(petal_of([heel(1000), heel(1500), heel(2000)], [])) == (0, 0)
  expect points(petal_of([heel(1000), toe(1500)], [])) == (0, 0)
  expect points(petal_of(three_steps() + [toe(2100)], [])) == (0, 0)
}

test "the guitarist still scores when the dancer stands still" {
  petal = petal_of([], [1000, 2000])
  expect kinds(petal) == [:tight, :gap, :tight]
  expect points(petal) == (0, 2)
}

test "each strum too many is a snag that costs a point, down to nothing" {
  expect points(petal_of(three_steps(), [1000, 1250, 1500, 2000])) == (0, 2)
  mashed = petal_of(three_steps(), List.filled_by(12, i => 900 + i * 100))
  expect mashed.snags == 9 and points(mashed) == (0, 0)
}

test "partway through a repeat, a step is only missed once its allowance has run out" {
  repeat = Repeat { due: three_steps(), stamps: [heel(1000)] }
  expect repeat.is_kept_so_far(1600) and not repeat.is_kept_so_far(1601)
}
