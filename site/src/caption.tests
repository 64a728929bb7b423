import ./rules/phrase { Round, Step }
import ./rules/rehearsal { Rehearsal, due_at, first_steps, laps_of, last_step, steps_of }
import ./rules/samples { heel }
import ./rules/script { Account, Script, account_of, exactly, once_more }

const finish = "The arm is up. Finish the phrase, then not a sound."

// Lola stamps these steps, and Mateo strums with each, and then on the second repeat's first step.
fn played_on(stamps: [Step], arm: Int) -> Account {
  account_of(Script { stamps, strums: stamps.map(step => step.at) + [due_at(2, 1)], arm })
}

test "an arm that's raised with the last stamp promises no more" {
  expect played_on(steps_of(1), last_step)
    == Account { once_more: [], ending: "Caught!", petals: 1, guitarist: 0, dancer: 26 }
}

test "a later arm means once more, until that repeat's first step is due" {
  arm = each(last_step + 1, 760, 1300, due_at(2, 1) - 1)
  expect account_of(Script { ..exactly(2), arm }) == Account {
    once_more: [arm, due_at(2, 1)],
    ending: "A clean stop",
    petals: 2,
    guitarist: 6,
    dancer: 6,
  }
}

test "nothing is promised while a late last stamp could still end the dance" {
  promised: List<Int> = [last_step + 201, due_at(2, 1)]
  expect played_on(first_steps + [heel(last_step + 200)], 800)
    == Account { once_more: [], ending: "Caught!", petals: 1, guitarist: 0 }
  expect played_on(first_steps + [heel(last_step + 201)], 800)
    == Account { once_more: promised, ending: "No trap", petals: 2, guitarist: 4 }
  expect account_of(Script { arm: 800 }).once_more == promised
}

test "the arm that goes up by itself means once more" {
  expect account_of(Script {})
    == Account { once_more: [8136, 8344], ending: "No trap", petals: 8, guitarist: 0 }
}

test "so does one that was raised in the count-in, once the repeats begin" {
  expect account_of(Script { arm: -1000 })
    == Account { once_more: [-376, 0], ending: "No trap", petals: 1, guitarist: 0 }
}

type Gap = Int where 100 <= it < 900
type Lean = Int where -400 <= it <= 400
type Footing = exact | leaning(Lean) | doubled(Lean) | dropped
data Beat { gap: Gap, footing: Footing }
type Beats = List<Beat> where 3 <= it.size <= 8
type Signal = near_first_step(Round, Lean) | near_last_step(Round, Lean) | by_itself

// Lola dances every repeat alike, and Mateo strums on every step, even past the stop.
fn choreograph(beats: [Beat], signal: Signal) -> Script {
  phrase = List.filled_by(beats.size, i => heel(beats[..i].sum(beat => Int(beat.gap))))
  laps = laps_of(phrase)
  var stamps = List<Int>()
  for lap in laps[1..] {
    for i, step in lap.repeat.due {
      match beats[i].footing {
        :exact => stamps.push(step.at)
        :leaning(lean) => stamps.push(step.at + lean)
        :doubled(lean) => stamps += [step.at, step.at + lean]
        :dropped => continue
      }
    }
  }

  arm: Int? = match signal {
    :near_first_step(round, lean) => laps[round].first_step_at() + lean
    :near_last_step(round, lean) => laps[round].last_step_at() + lean
    :by_itself => none
  }

  Script { ..exactly(8, phrase: phrase), stamps: stamps.map(heel), arm }
}

// The arm went up after a repeat's last step was due, and a stamp could yet make that the last.
fn is_undecided(session: Session) -> Bool {
  session.show.dance.phase is :dancing(lap)
    and session.show.dance.arm.up_at() is some(raised)
    and lap.last_step_at() < raised <= session.now <= lap.last_step_at() + 200
    and lap.repeat.stamps.size < lap.repeat.due.size
}

test "whenever the arm goes up, the caption agrees with how the dance turns out" (
  beats: Beats,
  signal: Signal,
) {
  script = choreograph(beats, signal)
  (presses, laps) = (script.presses(), laps_of(script.phrase))
  turns = presses.map(press => press.at)
    + laps.flat_map(lap => [lap.start, lap.first_step_at(), lap.last_step_at() + 201])
  var moments = turns.flat_map(at => [at - 1, at]).sorted()
  moments.dedup_by(at => at)

  var duet = Rehearsal(phrase: script.phrase), readings = List<(Int, Text, Bool)>()
  for now in moments {
    duet.wait_until(now)
    duet.play(presses.filter(press => press.at == now))
    readings.push((now, describe(duet.session).detail, is_undecided(duet.session)))
  }

  duet.wait_until(100_000)
  dance = duet.dance()
  (:over(_, ended), some(raised)) = (dance.phase, dance.arm.up_at()) else panic("it never stopped")
  for (now, words, was_undecided) in readings {
    if not (max(raised - duet.zero, laps[1].start) <= now < ended - duet.zero) {
      expect words != once_more and words != finish
      continue
    }

    to_come = laps[1..=dance.petals.size].count(lap => now < lap.first_step_at())
    expect to_come <= 1
    expect words == if to_come == 1 and not was_undecided { once_more } else { finish }
  }
}
