import ./rehearsal { house_dance }
import ./session { Session }

test "the house dancer keeps to her phrase, and stops after five petals or more" {
  dance = house_dance(each(0..12)).show.dance
  expect dance.petals.size >= 5 and dance.petals.all(petal => petal.is_kept)
  expect dance.phase is :over(:held | :caught, _)
}

test "the house guitarist is good, but drops stitches and is sometimes caught" {
  dances = List.filled_by(24, seed => house_dance(seed).show.dance)
  petals = dances.flat_map(dance => dance.petals)
  (tight, loose) = (petals.sum(p => p.count(:tight)), petals.sum(p => p.count(:loose)))
  expect tight / 20 < loose < tight / 3
  expect 2 <= dances.count(dance => dance.is_caught()) <= 14
}

test "the house earns applause by the same rules" {
  session = house_dance(each(0..6))
  dance = session.show.dance
  earned = dance.petals.sum(petal => petal.steps + petal.quick_steps)
  expect earned >= 25
  expect session.show.score(:lola) - dance.loop_points()
    == earned * (if dance.is_caught() { 2 } else { 1 })
}

// What the house was paid beyond its petals' applause, and whether its arm was late.
fn house_extra(seed: Int) -> (Int, Bool) {
  var session = Session([:lola, :mateo], seed), is_late = false
  for now in 0..30_000 by 100 {
    session.advance(now)
    if session.show.dance.phase is :silent(lap, _) and lap.round < 8 {
      arm = session.presses.first_where(press => press.key == :arm) else panic("no arm went up")
      is_late = lap.repeat.due.count(step => step.at >= arm.at) <= 1
    }
  }

  dance = session.show.dance
  once = dance.applause_paid() / (if dance.is_caught() { 2 } else { 1 })
  (once - dance.petals.sum(petal => petal.steps + petal.quick_steps), is_late)
}

test "and a flourish, just when its arm is late" {
  expect Set.of(List.filled_by(24, house_extra)) == Set.of([(0, false), (10, true)])
}
