import ./rehearsal {
  due_at, first_steps, house_dance, last_step, played, raise_arm, stamp, strum, together, zero,
}
import ./samples { heel, toe }

test "the frame rate doesn't change what the house plays" {
  var session = Session([:lola, :mateo], 3)
  for now in 0..30_000 by 7 { session.advance(now) }
  expect session.show.dance.petals == house_dance(3).show.dance.petals
}

test "the house leaves a person's part alone, and a person can't play the house's" {
  var session = Session([:mateo], 0)
  session.report(Press { player: :mateo, key: :first, at: 10 })
  session.advance(5000)
  expect session.presses.is_empty()
}

test "a strum in time locks its stitch, though a frame has ended the repeat before it's reported" {
  var duet = played(together(first_steps) + [raise_arm(424), stamp(heel(844))])
  duet.wait_until(954)
  duet.report(strum(939))
  expect duet.scores() == (0, 3)
}

test "a last stamp that's reported after the stop still sets the trap" {
  var duet = played(together(first_steps) + [raise_arm(424)])
  duet.wait_until(954)
  duet.play([stamp(heel(824)), strum(due_at(2, 1))])
  expect duet.dance().phase == :over(:caught, zero + due_at(2, 1))
}

type Seed = Int where 0 <= it < 1_000_000
type Wait = Int where 0 <= it <= 500
data Touch { wait: Wait, key: Key, has_frame: Bool }
type Touches = List<Touch> where 1 <= it.size <= 12

// Most of a session's claims are about two people, so this holds a solo dance to the same.
test "a dance against the house goes just as it would if a person made the house's presses" (
  person: Player,
  seed: Seed,
  touches: Touches,
) {
  var solo = Session([person.other()], seed), made = List<Press>()
  for at in [0, 300, 600] { made.push(Press { player: person, key: :first, at }) }
  for press in made { solo.report(press) }

  var now = 2500
  for i in 0..60 {
    touch = touches[i % touches.size]
    if touch.has_frame { solo.advance(now + touch.wait / 2) }
    now += touch.wait
    press = Press { player: person, key: touch.key, at: now }
    solo.report(press)
    made.push(press)
  }

  solo.advance(40_000)
  var duet = Session([], 0)
  both = solo.presses.filter(press => press.player != person) + made
  for press in both.sorted_by(press => press.at) { duet.report(press) }
  duet.advance(40_000)
  expect solo.show.dance.phase is :over(_, _) and solo.show.dance.phase == duet.show.dance.phase
  expect solo.show.dance.petals == duet.show.dance.petals
}

type Delay = Int where 0 <= it <= 1200
type Delays = List<Delay> where 1 <= it.size <= 12
type DanceTime = Int where 0 <= it <= 25_000
data Stray { player: Player, key: Key, at: DanceTime }
type Strays = List<Stray> where it.size <= 12

test "a dance goes by the times of its presses, however late each is reported" (
  seed: Seed,
  strays: Strays,
  delays: Delays,
) {
  var made = house_dance(seed).presses
  for stray in strays {
    // Presses in the same millisecond have no order but that of their reports.
    if made.any(press => press.at == stray.at) { continue }
    made.push(Press { player: stray.player, key: stray.key, at: stray.at })
  }

  var prompt = Session([], 0), delayed = Session([], 0), reports = List<(Int, Press)>()
  for i, press in made.sorted_by(press => press.at) {
    prompt.report(press)

    // An arm that's over 100 ms late puts off the silence, which arm.tests checks.
    delay = delays[i % delays.size]
    reports.push((press.at + (if press.key == :arm { min(delay, 100) } else { delay }), press))
  }

  for (now, press) in reports.sorted_by(((now, _)) => now) {
    delayed.advance(now)
    delayed.report(press)
  }

  prompt.advance(90_000)
  delayed.advance(90_000)
  expect delayed.show.dance.phase == prompt.show.dance.phase
  expect delayed.show.dance.petals == prompt.show.dance.petals
}

test "a strum doesn't reach back to a stamp at the end of the repeat before" {
  (strummed, points) = each((1127, 3), (1128, 2))
  var duet = played(together(first_steps) + [stamp(heel(1124)), strum(strummed)])
  duet.wait_until(1324)
  expect duet.scores().1 == points
}

test "a heel and a toe in the same millisecond count in the order that they're reported" {
  var duet = played(together(first_steps))
  duet.wait_until(last_step + each(0, 72))
  steps = each([heel(last_step), toe(last_step)], [toe(last_step), heel(last_step)])
  for step in steps { duet.report(stamp(step)) }
  expect duet.lap().repeat.stamps[2..].map(step => step.foot) == steps.map(step => step.foot)
}

test "each press is sounded once, even if it takes a doubtful one's place" {
  var duet = played(together(first_steps))
  expect duet.session.take_unsounded().size == 3 + 4 and duet.session.take_unsounded() == []

  duet.pause_at(last_step - 10)
  for at in [last_step - 200, last_step] {
    duet.report(strum(at))
    expect duet.session.take_unsounded().map(press => press.at) == [zero + at]
  }

  expect duet.session.presses.count(press => press.player == :mateo) == 3
}
