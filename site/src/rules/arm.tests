import ./dance { Dance }
import ./rehearsal {
  Rehearsal, due_at, first_steps, last_step, played, raise_arm, stamp, steps_of, strum, together,
  zero,
}
import ./samples { heel }
import ./script { Script, exactly, perform }
import ./session { Session }

test "the arm can be lowered before the repeats begin, and not after" {
  // The early dancer has yet to invent a phrase.
  var early = Rehearsal { session: Session([], 0), zero }, late = Rehearsal()
  early.play([raise_arm(-276), raise_arm(-176)])
  late.play([raise_arm(-276), raise_arm(-176)])
  expect not early.dance().arm.is_up() and late.dance().arm == :pressed(zero - 276, zero - 276)
}

test "the arm that goes up by itself wasn't pressed, even if its key is pressed afterward" {
  expect played([raise_arm(8624)]).dance().arm == :by_itself(zero + 8136)
}

test "an arm that's reported late still gives its warning" {
  var duet = played(together(first_steps) + [stamp(heel(last_step))])
  duet.wait_until(824)
  (pressed, raised) = each((424, 724), (724, 724), (725, 725))
  duet.play([raise_arm(pressed), strum(1114)])
  expect duet.dance().arm == :pressed(zero + pressed, zero + raised)
    and not duet.dance().is_caught()
}

test "so does one that a late report turns from coming down to going up" {
  var duet = played([raise_arm(-476), raise_arm(-426)] + steps_of(1).map(stamp))
  duet.wait_until(824)
  duet.play([raise_arm(-526), strum(1123)])
  expect duet.dance().arm.up_at() == zero + 724 and not duet.dance().is_caught()
  duet.report(strum(1124))
  expect duet.dance().is_caught()
}

test "an arm that a stutter holds up still stops its repeat, and its warning begins late" {
  var script = Script { ..exactly(2), arm: 2150 }
  seen = perform(script, late: (2150, 2300))
  expect seen.ending() == ("A clean stop", 16, 6)
  expect seen.says("Lola takes 16 in applause, with a flourish.")

  (strum, ending) = each((2599, ("A clean stop", 16, 5)), (2600, ("Caught!", 32, 3)))
  script.strums.push(strum)
  expect perform(script, late: (2150, 2300)).ending() == ending
}

test "an arm that's lowered as the count-in ends comes down, though it's reported afterward" {
  var duet = played([raise_arm(-800)])
  duet.wait_until(-256)
  duet.report(raise_arm(-426))
  duet.wait_until(1324)
  expect not duet.dance().arm.is_up() and duet.lap().round == 2
}

type Delay = Int where 0 <= it <= 1200
type Nudge = Int where -400 <= it <= 400
type Landmark = count_in_ends | last_step | next_last_step | eighth_begins
data Signal { near: Landmark, nudge: Nudge, delay: Delay }
type Signals = List<Signal> where 1 <= it.size <= 4

// Lola stamps every step of the first repeat, and Mateo strums every 50 ms. Returns the dance, and
// when a report last put her arm up.
fn signaled(signals: [Signal], is_prompt: Bool) -> (Dance, Int?) {
  var reports = steps_of(1).map(step => (step.at, stamp(step)))
  for i, signal in signals {
    near = match signal.near {
      :count_in_ends => -376
      :last_step => last_step
      :next_last_step => due_at(2, 3)
      :eighth_begins => 8136
    }

    // No two are pressed in the same millisecond, nor with a stamp.
    at = (near + signal.nudge) / 8 * 8 + 2 * i + 1
    reports.push((if is_prompt { at } else { at + signal.delay }, raise_arm(at)))
  }

  for at in 824..2824 by 50 { reports.push((at, strum(at))) }
  var duet = Rehearsal(), shown_at: Int? = none
  for (now, press) in reports.sorted_by(((now, _)) => now) {
    duet.wait_until(now)
    was_down = not duet.dance().arm.is_up()
    duet.report(press)
    if was_down and duet.dance().arm.is_up() { shown_at = duet.session.now }
  }

  duet.wait_until(17_000)
  (duet.dance(), shown_at)
}

fn pressed_at(dance: Dance) -> Int? {
  if dance.arm is :pressed(at, _) { at } else { none }
}

test "an arm chooses its repeat or comes down by when it's pressed, and always gives its warning" (
  signals: Signals,
) {
  (prompt, _) = signaled(signals, true)
  (delayed, shown_at) = signaled(signals, false)
  expect delayed.petals.size == prompt.petals.size
  expect pressed_at(delayed) == pressed_at(prompt)
  if delayed.phase is :over(:caught, at) and shown_at is some(shown) {
    expect at >= shown - 100 + 400
  }
}
