import ./phrase { Foot, Phrase, Round }
import ./samples { heel, toe }
import ./session { Session }

fn stamp(step: Step) -> Press {
  Press { player: :lola, key: if step.foot == :heel { :first } else { :second }, at: step.at }
}

fn strum(at: Int) -> Press { Press { player: :mateo, key: :first, at } }
fn arm(at: Int) -> Press { Press { player: :lola, key: :arm, at } }

fn Session.play(edit self, presses: [Press]) {
  for press in presses.sorted_by(press => press.at) { _ = @hear(press) }
}

fn together(steps: [Step]) -> List<Press> { steps.flat_map(step => [stamp(step), strum(step.at)]) }

// The steps are due at 3676, 4052 and 4428, and then from 4804 at 5156, 5508 and 5860.
fn paused_at(at: Int, before: [Press]) -> Session {
  var session = Session([], 0)
  session.play([heel(0), toe(400), heel(800)].map(stamp) + before)
  session.advance(at)
  session.pause()
  session
}

// Which of these presses count, if they're made in turn.
fn counted(take session: Session, presses: [Press]) -> List<Press> {
  earlier = session.presses.size
  for press in presses { _ = session.hear(press) }
  session.presses[earlier..]
}

test "the countdown's last 200 ms take one press from each player for a step that's to be played" {
  session = paused_at(4418, together([heel(3676), toe(4052)]))
  expect counted(session, together([heel(4250), heel(4300)])) == together([heel(4250)])

  // This step was due before the pause.
  dropped = paused_at(4200, together([heel(3676)]))
  expect counted(dropped, together([toe(3999), toe(4000)])) == together([toe(4000)])
}

test "they take no arm, and no press that's over 200 ms from every step" {
  session = paused_at(4700, [])
  expect counted(session, [arm(4500), stamp(heel(4629)), strum(4699)]) == []
  expect counted(session, [strum(4628), strum(4700), arm(4700)])
    == [strum(4628), strum(4700), arm(4700)]
}

test "nor any press before the repeats begin" {
  expect counted(paused_at(each(900, 2100, 2950), []), together([heel(899)])) == []
  expect counted(paused_at(2110, []), together([heel(2100)])) == []
}

test "a step that only one of them played before the pause is still the other's to play" {
  session = paused_at(4440, [stamp(heel(4428))])
  at = each(4428, 4460)
  expect counted(session, together([heel(at)])) == [strum(at)]
}

test "once the countdown is over, a step that was played in it can be played once too often" {
  twice = together([heel(4400), heel(4430)])
  expect counted(paused_at(4418, []), twice) == twice
}

test "a step that was played in one countdown isn't played again after a second pause" {
  var session = paused_at(4418, [])
  session.play(together([heel(4400)]))
  session.pause()
  expect counted(session, together([heel(4410), heel(4428)])) == []
}

test "the countdown reaches a last step that's left over from the repeat before" {
  var session = paused_at(4810, together([heel(3676), toe(4052)]))
  session.play(together([heel(4620)]))
  expect session.show.dance.petals[0].is_finished and session.show.score(:mateo) == 3
}

test "the computer's guitar still meets a stamp that was made in the countdown" {
  var session = Session([:mateo], 0)
  session.play([heel(0), toe(400), heel(800), heel(3676), toe(4052)].map(stamp))
  session.advance(4427)
  session.pause()
  session.play([stamp(heel(4420))])
  session.advance(5000)
  expect session.show.dance.petals[0].is_kept and session.show.score(:mateo) == 3
}

test "a press in the silence isn't one too many, and doesn't take a doubtful one back" {
  var session = paused_at(4418, together([heel(3676), toe(4052)]) + [arm(3400)])

  // His strum is nearer to the toe, which he has played.
  session.play([strum(4230), stamp(heel(4328)), each(strum(4700), stamp(heel(4700)))])
  expect session.show.dance.phase is :over(_, 4700)
  expect session.show.dance.petals[0].count(:tight) == 3
}

type Gap = Int where 100 <= it < 900
type Error = Int where -100 <= it <= 100
data Beat { foot: Foot, gap: Gap, lean: Error, lag: Error }
type Beats = List<Beat> where 3 <= it.size <= 8
type Repeated = Round where it >= 1
type Notice = Int where 0 <= it <= 200

// The phrase's stamps, and the lap that it makes in this round.
fn invent(beats: [Beat], round: Round) -> (List<Press>, Lap) {
  steps = List.filled_by(beats.size, i => Step {
    foot: beats[i].foot,
    at: beats[..i].sum(beat => Int(beat.gap)),
  })

  phrase = Phrase.of(steps) else panic("that's no phrase")
  var lap = Lap(phrase, 0, phrase.span + 900)
  for next in 1..=round { lap = Lap(phrase, next, lap.end()) }
  (steps.map(stamp), lap)
}

// Both play every step within their allowance, and pause before one of them, having played all that
// were due. They may come back in by playing the step before it again.
fn is_unharmed(beats: [Beat], round: Round, next: Int, notice: Int, plays_again: Bool) -> Bool {
  (phrase, lap) = invent(beats, round)
  due = lap.repeat.due
  pause = due[next].at - notice
  var before = phrase, after = List<Press>()
  for i, step in due {
    latest = if step.at < pause { pause } else { lap.end() }
    stamped = Step { ..step, at: min(step.at + beats[i].lean, latest) }
    for press in [stamp(stamped), strum(min(stamped.at + beats[i].lag, latest))] {
      if i < next and press.at <= pause { before.push(press) } else { after.push(press) }
    }
  }

  var straight = Session([], 0), paused = Session([], 0)
  straight.play(before + after)
  paused.play(before)
  paused.advance(pause)
  paused.pause()
  paused.play(if plays_again { together([due[next - 1]]) + after } else { after })
  straight.advance(lap.end() + 500)
  paused.advance(lap.end() + 500)
  paused.show.dance.petals == straight.show.dance.petals
}

test "however close the steps are, a pause before one costs players in time nothing" (
  beats: Beats,
  round: Repeated,
  step: u8,
  notice: Notice,
) {
  expect is_unharmed(beats, round, Int(step) % beats.size, notice, false)
}

test "nor does playing the step before it again, though that's in time for the next" {
  beats = List.filled_by(4, _ => Beat { foot: :heel, gap: each(100, 180, 300), lean: 0, lag: 0 })
  expect is_unharmed(beats, each(1, 8), each(1, 2, 3), each(0, 50), true)
}

test "an early stamp isn't taken for the step before it, nor a late one for the step after" {
  lean = each(-90, 90)
  beats = List.filled_by(4, _ => Beat { foot: :heel, gap: 160, lean, lag: 0 })
  expect is_unharmed(beats, 1, 2, 10, false)
}
