import ./phrase { Foot, Round }
import ./rehearsal {
  Rehearsal, first_steps, laps_of, last_step, played, raise_arm, stamp, strum, together, zero,
}
import ./samples { heel, toe }

fn paused_at(at: Int, before: [Press]) -> Rehearsal {
  var duet = played(before)
  duet.pause_at(at)
  duet
}

// Which of these presses count, if they're made in turn.
fn counted(take duet: Rehearsal, presses: [Press]) -> List<Press> {
  already = duet.session.presses.size
  for press in presses { duet.report(press) }
  duet.session.presses[already..].map(press => Press { ..press, at: press.at - zero, late_by: 0 })
}

test "the countdown's last 200 ms take one press from each player for a step that's to be played" {
  duet = paused_at(742, together(first_steps))
  expect counted(duet, together([heel(574), heel(624)])) == together([heel(574)])

  // This step was due before the pause.
  dropped = paused_at(524, together([heel(0)]))
  expect counted(dropped, together([toe(323), toe(324)])) == together([toe(324)])
}

test "they take no arm, and no press that's over 200 ms from every step" {
  duet = paused_at(1024, [])
  expect counted(duet, [raise_arm(824), stamp(heel(last_step + 201)), strum(1023)]) == []
  taken = [strum(last_step + 200), strum(1024), raise_arm(1024)]
  expect counted(duet, taken) == taken
}

test "nor any press before the repeats begin" {
  // The phrase's last stamp was at -2876, and the count-in's first clap is at -1576.
  expect counted(paused_at(each(-2776, -1576, -726), []), together([heel(-2777)])) == []
  expect counted(paused_at(-1566, []), together([heel(-1576)])) == []
}

test "a step that only one of them played before the pause is still the other's to play" {
  duet = paused_at(764, [stamp(heel(last_step))])
  at = each(last_step, 784)
  expect counted(duet, together([heel(at)])) == [strum(at)]
}

test "once the countdown is over, a step that was played in it can be played once too often" {
  twice = together([heel(724), heel(754)])
  expect counted(paused_at(742, []), twice) == twice
}

test "a step that was played in one countdown isn't played again after a second pause" {
  var duet = paused_at(742, [])
  duet.play(together([heel(724)]))
  duet.pause_at(742)
  expect counted(duet, together([heel(734), heel(last_step)])) == []
}

test "the countdown reaches a last step that's left over from the repeat before" {
  var duet = paused_at(1134, together(first_steps))
  duet.play(together([heel(944)]))
  expect duet.dance().petals[0].is_finished and duet.scores().1 == 3
}

test "the computer's guitar still meets a stamp that was made in the countdown" {
  var solo = Rehearsal(house: [:mateo])
  solo.play(first_steps.map(stamp))
  solo.pause_at(last_step - 1)
  solo.report(stamp(heel(744)))
  solo.wait_until(1324)
  expect solo.dance().petals[0].is_kept and solo.scores().1 == 3
}

test "a press in the silence isn't one too many, and doesn't take a doubtful one back" {
  var duet = paused_at(742, together(first_steps) + [raise_arm(-276)])

  // His strum is nearer to the toe, which he has played.
  duet.play([strum(554), stamp(heel(652)), each(strum(1024), stamp(heel(1024)))])
  expect duet.dance().phase is :over(_, at) and at == zero + 1024
  expect duet.dance().petals[0].count(:tight) == 3
}

type Gap = Int where 100 <= it < 900
type Error = Int where -100 <= it <= 100
data Beat { foot: Foot, gap: Gap, lean: Error, lag: Error }
type Beats = List<Beat> where 3 <= it.size <= 8
type Repeated = Round where it >= 1
type Notice = Int where 0 <= it <= 200

// Both play every step within their allowance, and pause before one of them, having played all that
// were due. They may come back in by playing the step before it again.
fn is_unharmed(beats: [Beat], round: Round, next: Int, notice: Int, plays_again: Bool) -> Bool {
  phrase = List.filled_by(beats.size, i => Step {
    foot: beats[i].foot,
    at: beats[..i].sum(beat => Int(beat.gap)),
  })

  lap = laps_of(phrase)[round]
  due = lap.repeat.due
  pause = due[next].at - notice
  var before = List<Press>(), after = List<Press>()
  for i, step in due {
    latest = if step.at < pause { pause } else { lap.end() }
    stamped = Step { ..step, at: min(step.at + beats[i].lean, latest) }
    for press in [stamp(stamped), strum(min(stamped.at + beats[i].lag, latest))] {
      if i < next and press.at <= pause { before.push(press) } else { after.push(press) }
    }
  }

  var straight = Rehearsal(phrase: phrase), paused = Rehearsal(phrase: phrase)
  straight.play(before + after)
  paused.play(before)
  paused.pause_at(pause)
  paused.play(if plays_again { together([due[next - 1]]) + after } else { after })
  straight.wait_until(lap.end() + 500)
  paused.wait_until(lap.end() + 500)
  paused.dance().petals == straight.dance().petals
}

test "however close the steps are, a pause before one costs players in time nothing" (
  beats: Beats,
  round: Repeated,
  step: u8,
  notice: Notice,
) {
  expect is_unharmed(beats, round, Int(step) % beats.size, notice, false)
}

test "nor does playing the step before it again, though that's in time for the next" {
  beats = List.filled_by(4, _ => Beat { foot: :heel, gap: each(100, 180, 300), lean: 0, lag: 0 })
  expect is_unharmed(beats, each(1, 8), each(1, 2, 3), each(0, 50), true)
}

test "an early stamp isn't taken for the step before it, nor a late one for the step after" {
  lean = each(-90, 90)
  beats = List.filled_by(4, _ => Beat { foot: :heel, gap: 160, lean, lag: 0 })
  expect is_unharmed(beats, 1, 2, 10, false)
}
