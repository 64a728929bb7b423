import ./rules/phrase { Phrase, Round }
import ./rules/samples { heel }
import ./rules/show { Press }

const once_more = "The arm is up. Once more, then not a sound."
const finish = "The arm is up. Finish the phrase, then not a sound."

type Gap = Int where 100 <= it < 900
type Lean = Int where -400 <= it <= 400
type Footing = exact | leaning(Lean) | doubled(Lean) | dropped
data Beat { gap: Gap, footing: Footing }
type Beats = List<Beat> where 3 <= it.size <= 8
type Signal = near_first_step(Round, Lean) | near_last_step(Round, Lean) | by_itself

// Lola dances every repeat alike, and Mateo strums on every step, even past the stop. Returns their
// presses, and the count-in and all eight repeats as they'd fall.
fn choreograph(beats: [Beat], signal: Signal) -> (List<Press>, List<Lap>) {
  var stamps = List.filled_by(beats.size, i => beats[..i].sum(beat => Int(beat.gap)))
  phrase = Phrase.of(stamps.map(heel)) else panic("that's no phrase")
  var laps: List<Lap> = [Lap(phrase, 0, phrase.span + 900)], strums = List<Int>()
  for round in 1..=8 {
    laps.push(Lap(phrase, round, laps[round - 1].end()))
    for i, step in laps[round].repeat.due {
      strums.push(step.at)
      match beats[i].footing {
        :exact => stamps.push(step.at)
        :leaning(lean) => stamps.push(step.at + lean)
        :doubled(lean) => stamps += [step.at, step.at + lean]
        :dropped => continue
      }
    }
  }

  arms: List<Int> = match signal {
    :near_first_step(round, lean) => [laps[round].first_step_at() + lean]
    :near_last_step(round, lean) => [laps[round].last_step_at() + lean]
    :by_itself => []
  }

  presses = stamps.map(at => Press { player: :lola, key: :first, at })
    + strums.map(at => Press { player: :mateo, key: :first, at })
    + arms.map(at => Press { player: :lola, key: :arm, at })
  (presses, laps)
}

// The arm went up after a repeat's last step was due, and a stamp could yet make that the last.
fn is_undecided(session: Session) -> Bool {
  session.show.dance.phase is :dancing(lap)
    and session.show.dance.arm_raised_at is some(raised)
    and lap.last_step_at() < raised <= session.now <= lap.last_step_at() + 200
    and lap.repeat.stamps.size < lap.repeat.due.size
}

test "whenever the arm goes up, the caption agrees with how the dance turns out" (
  beats: Beats,
  signal: Signal,
) {
  (presses, laps) = choreograph(beats, signal)
  turns = presses.map(press => press.at)
    + laps.flat_map(lap => [lap.start, lap.first_step_at(), lap.last_step_at() + 201])
  var moments = turns.flat_map(at => [at - 1, at]).sorted()
  moments.dedup_by(at => at)

  var session = Session([], 0), readings = List<(Int, Text, Bool)>()
  for now in moments {
    session.advance(now)
    for press in presses.filter(press => press.at == now) { session.press(press) }
    readings.push((now, describe(session).detail, is_undecided(session)))
  }

  session.advance(100_000)
  dance = session.show.dance
  (:over(_, ended), some(raised)) =
    (dance.phase, dance.arm_raised_at) else panic("it never stopped")
  for (now, words, was_undecided) in readings {
    if not (max(raised, laps[1].start) <= now < ended) {
      expect words != once_more and words != finish
      continue
    }

    to_come = laps[1..=dance.petals.size].count(lap => now < lap.first_step_at())
    expect to_come <= 1
    expect words == if to_come == 1 and not was_undecided { once_more } else { finish }
  }
}
