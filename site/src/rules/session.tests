import ./rehearsal {
  Rehearsal, due_at, first_steps, house_dance, last_step, played, raise_arm, stamp, steps_of, strum,
  together, zero,
}
import ./samples { heel, toe }
import ./script { Script, exactly, perform }

test "the frame rate doesn't change what the house plays" {
  var session = Session([:lola, :mateo], 3)
  for now in 0..30_000 by 7 { session.advance(now) }
  expect session.show.dance.petals == house_dance(3).show.dance.petals
}

test "the house leaves a person's part alone, and a person can't play the house's" {
  var session = Session([:mateo], 0)
  session.report(Press { player: :mateo, key: :first, at: 10 })
  session.advance(5000)
  expect session.presses.is_empty()
}

test "an arm that's reported late still gives its warning" {
  var duet = played(together(first_steps) + [stamp(heel(last_step))])
  duet.wait_until(824)
  (pressed, raised) = each((424, 724), (724, 724), (725, 725))
  duet.play([raise_arm(pressed), strum(1114)])
  expect duet.dance().arm_raised_at == zero + raised and not duet.dance().is_caught()
  expect duet.dance().arm_pressed_at == zero + pressed
}

test "so does one that a late report turns from coming down to going up" {
  var duet = played([raise_arm(-476), raise_arm(-426)] + steps_of(1).map(stamp))
  duet.wait_until(824)
  duet.play([raise_arm(-526), strum(1123)])
  expect duet.dance().arm_raised_at == zero + 724 and not duet.dance().is_caught()
  duet.report(strum(1124))
  expect duet.dance().is_caught()
}

test "an arm that a stutter holds up still stops its repeat, and its warning begins late" {
  var script = Script { ..exactly(2), arm: 2150 }
  seen = perform(script, late: (2150, 2300))
  expect seen.ending() == ("A clean stop", 16, 6)
  expect seen.says("Lola takes 16 in applause, with a flourish.")

  (strum, ending) = each((2599, ("A clean stop", 16, 5)), (2600, ("Caught!", 32, 3)))
  script.strums.push(strum)
  expect perform(script, late: (2150, 2300)).ending() == ending
}

test "an arm that's lowered as the count-in ends comes down, though it's reported afterward" {
  var duet = played([raise_arm(-800)])
  duet.wait_until(-256)
  duet.report(raise_arm(-426))
  duet.wait_until(1324)
  expect duet.dance().arm_raised_at is none and duet.lap().round == 2
}

test "a strum in time locks its stitch, though a frame has ended the repeat before it's reported" {
  var duet = played(together(first_steps) + [raise_arm(424), stamp(heel(844))])
  duet.wait_until(954)
  duet.report(strum(939))
  expect duet.scores() == (0, 3)
}

test "a last stamp that's reported after the stop still sets the trap" {
  var duet = played(together(first_steps) + [raise_arm(424)])
  duet.wait_until(954)
  duet.play([stamp(heel(824)), strum(due_at(2, 1))])
  expect duet.dance().phase == :over(:caught, zero + due_at(2, 1))
}

type Seed = Int where 0 <= it < 1_000_000
type Wait = Int where 0 <= it <= 500
data Touch { wait: Wait, key: Key, has_frame: Bool }
type Touches = List<Touch> where 1 <= it.size <= 12

// Most of a session's claims are about two people, so this holds a solo dance to the same.
test "a dance against the house goes just as it would if a person made the house's presses" (
  person: Player,
  seed: Seed,
  touches: Touches,
) {
  var solo = Session([person.other()], seed), made = List<Press>()
  for at in [0, 300, 600] { made.push(Press { player: person, key: :first, at }) }
  for press in made { solo.report(press) }

  var now = 2500
  for i in 0..60 {
    touch = touches[i % touches.size]
    if touch.has_frame { solo.advance(now + touch.wait / 2) }
    now += touch.wait
    press = Press { player: person, key: touch.key, at: now }
    solo.report(press)
    made.push(press)
  }

  solo.advance(40_000)
  var duet = Session([], 0)
  both = solo.presses.filter(press => press.player != person) + made
  for press in both.sorted_by(press => press.at) { duet.report(press) }
  duet.advance(40_000)
  expect solo.show.dance.phase is :over(_, _) and solo.show.dance.phase == duet.show.dance.phase
  expect solo.show.dance.petals == duet.show.dance.petals
}

type Delay = Int where 0 <= it <= 1200
type Delays = List<Delay> where 1 <= it.size <= 12
type DanceTime = Int where 0 <= it <= 25_000
data Stray { player: Player, key: Key, at: DanceTime }
type Strays = List<Stray> where it.size <= 12

test "a dance goes by the times of its presses, however late each is reported" (
  seed: Seed,
  strays: Strays,
  delays: Delays,
) {
  var made = house_dance(seed).presses
  for stray in strays {
    // Presses in the same millisecond have no order but that of their reports.
    if made.any(press => press.at == stray.at) { continue }
    made.push(Press { player: stray.player, key: stray.key, at: stray.at })
  }

  var prompt = Session([], 0), delayed = Session([], 0), reports = List<(Int, Press)>()
  for i, press in made.sorted_by(press => press.at) {
    prompt.report(press)

    // An arm that's over 100 ms late puts off the silence, which is tested below.
    delay = delays[i % delays.size]
    reports.push((press.at + (if press.key == :arm { min(delay, 100) } else { delay }), press))
  }

  for (now, press) in reports.sorted_by(((now, _)) => now) {
    delayed.advance(now)
    delayed.report(press)
  }

  prompt.advance(90_000)
  delayed.advance(90_000)
  expect delayed.show.dance.phase == prompt.show.dance.phase
  expect delayed.show.dance.petals == prompt.show.dance.petals
}

type Nudge = Int where -400 <= it <= 400
type Landmark = count_in_ends | last_step | next_last_step | eighth_begins
data Signal { near: Landmark, nudge: Nudge, delay: Delay }
type Signals = List<Signal> where 1 <= it.size <= 4

// Lola stamps every step of the first repeat, and Mateo strums every 50 ms. Returns the dance, and
// when a report last put her arm up.
fn signaled(signals: [Signal], is_prompt: Bool) -> (Dance, Int?) {
  var reports = steps_of(1).map(step => (step.at, stamp(step)))
  for i, signal in signals {
    near = match signal.near {
      :count_in_ends => -376
      :last_step => last_step
      :next_last_step => due_at(2, 3)
      :eighth_begins => 8136
    }

    // No two are pressed in the same millisecond, nor with a stamp.
    at = (near + signal.nudge) / 8 * 8 + 2 * i + 1
    reports.push((if is_prompt { at } else { at + signal.delay }, raise_arm(at)))
  }

  for at in 824..2824 by 50 { reports.push((at, strum(at))) }
  var duet = Rehearsal(), shown_at: Int? = none
  for (now, press) in reports.sorted_by(((now, _)) => now) {
    duet.wait_until(now)
    was_down = duet.dance().arm_raised_at is none
    duet.report(press)
    if was_down and duet.dance().arm_raised_at is not none { shown_at = duet.session.now }
  }

  duet.wait_until(17_000)
  (duet.dance(), shown_at)
}

test "an arm chooses its repeat or comes down by when it's pressed, and always gives its warning" (
  signals: Signals,
) {
  (prompt, _) = signaled(signals, true)
  (delayed, shown_at) = signaled(signals, false)
  expect delayed.petals.size == prompt.petals.size
  expect delayed.arm_pressed_at == prompt.arm_pressed_at
  if delayed.phase is :over(:caught, at) and shown_at is some(shown) {
    expect at >= shown - 100 + 400
  }
}

test "a strum doesn't reach back to a stamp at the end of the repeat before" {
  (strummed, points) = each((1127, 3), (1128, 2))
  var duet = played(together(first_steps) + [stamp(heel(1124)), strum(strummed)])
  duet.wait_until(1324)
  expect duet.scores().1 == points
}

test "a heel and a toe in the same millisecond count in the order that they're reported" {
  var duet = played(together(first_steps))
  duet.wait_until(last_step + each(0, 72))
  steps = each([heel(last_step), toe(last_step)], [toe(last_step), heel(last_step)])
  for step in steps { duet.report(stamp(step)) }
  expect duet.lap().repeat.stamps[2..].map(step => step.foot) == steps.map(step => step.foot)
}

test "each press is sounded once, even if it takes a doubtful one's place" {
  var duet = played(together(first_steps))
  expect duet.session.take_unsounded().size == 3 + 4 and duet.session.take_unsounded() == []

  duet.pause_at(last_step - 10)
  for at in [last_step - 200, last_step] {
    duet.report(strum(at))
    expect duet.session.take_unsounded().map(press => press.at) == [zero + at]
  }

  expect duet.session.presses.count(press => press.player == :mateo) == 3
}
