import ./rules/phrase { Phrase, Round, Step }
import ./rules/samples { heel, toe }
import ./rules/show { Press }

const once_more = "The arm is up. Once more, then not a sound."
const finish = "The arm is up. Finish the phrase, then not a sound."

// How a dance ended, and the times at which "Once more" came and went.
data Account { once_more: List<Int>, ending: Text, petals: Int, guitarist: Int, dancer: Int = 0 }

// Lola invents heel, toe, heel, and the caption is read in every millisecond. Times are from the
// first repeat's first step. Its steps are due at 0, 376 and 752, and the second's from 1480.
fn watch(arm: Int?, stamps: [Step], strums: [Int]) -> Account {
  zero = 3676
  steps = [heel(-zero), toe(400 - zero), heel(800 - zero)] + stamps
  var session = Session([], 0), changes = List<Int>(), was_said = false
  for at in 0..16_000 {
    session.advance(at)
    if arm == at - zero { session.press(Press { player: :lola, key: :arm, at }) }
    for step in steps.filter(step => step.at == at - zero) {
      session.press(Press {
        player: :lola,
        key: if step.foot == :heel { :first } else { :second },
        at,
      })
    }

    if strums.has(at - zero) { session.press(Press { player: :mateo, key: :first, at }) }
    is_said = describe(session).detail == once_more
    if is_said != was_said { changes.push(at - zero) }
    was_said = is_said
  }

  Account {
    once_more: changes,
    ending: describe(session).headline,
    petals: session.show.dance.petals.size,
    guitarist: session.show.score(:mateo),
    dancer: session.show.score(:lola),
  }
}

test "an arm that's raised with the last stamp promises no more" {
  expect watch(752, [heel(0), toe(376), heel(752)], [0, 376, 752, 1480])
    == Account { once_more: [], ending: "Caught!", petals: 1, guitarist: 0, dancer: 26 }
}

test "a later arm means once more, until that repeat's first step is due" {
  arm = each(753, 760, 1300, 1479)
  steps = [heel(0), toe(376), heel(752), heel(1480), toe(1832), heel(2184)]
  expect watch(arm, steps, steps.map(step => step.at)) == Account {
    once_more: [arm, 1480],
    ending: "A clean stop",
    petals: 2,
    guitarist: 6,
    dancer: 6,
  }
}

test "nothing is promised while a late last stamp could still end the dance" {
  expect watch(800, [heel(0), toe(376), heel(952)], [0, 376, 952, 1480])
    == Account { once_more: [], ending: "Caught!", petals: 1, guitarist: 0 }
  expect watch(800, [heel(0), toe(376), heel(953)], [0, 376, 953, 1480])
    == Account { once_more: [953, 1480], ending: "No trap", petals: 2, guitarist: 4 }
  expect watch(800, [], []).once_more == [953, 1480]
}

test "the arm that goes up by itself means once more" {
  expect watch(none, [], [])
    == Account { once_more: [8136, 8344], ending: "No trap", petals: 8, guitarist: 0 }
}

test "so does one that was raised in the count-in, once the repeats begin" {
  expect watch(-1000, [], [])
    == Account { once_more: [-376, 0], ending: "No trap", petals: 1, guitarist: 0 }
}

test "a phrase that's rushed through sets no trap" {
  expect watch(0, [heel(0), toe(1), heel(2)], [0, 376, 752, 1480])
    == Account { once_more: [], ending: "No trap", petals: 1, guitarist: 3 }
}

test "a step that's 200 ms out still finishes the phrase, and one that's 201 ms out doesn't" {
  (near, far) = each((576, 577), (176, 175))
  expect watch(0, [heel(0), toe(near), heel(752)], [0, near, 752, 1480])
    == Account { once_more: [], ending: "Caught!", petals: 1, guitarist: 0 }
  expect watch(0, [heel(0), toe(far), heel(752)], [0, far, 752, 1480])
    == Account { once_more: [], ending: "No trap", petals: 1, guitarist: 3 }
}

test "a finished phrase's loops and applause still need the 100 ms" {
  (at, dancer) = each((476, 9 + 3), (477, 0))
  expect watch(0, [heel(0), toe(at), heel(752)], [])
    == Account { once_more: [], ending: "A clean stop", petals: 1, guitarist: 0, dancer }
}

test "a dance's score has no more than a point a step from a petal" {
  mashed: List<Int> = [0, 150, 300, 450, 600, 752]
  expect watch(0, mashed.map(heel), mashed).guitarist == 3
  expect watch(0, mashed.map(heel), mashed + [900]).guitarist == 2
  expect watch(0, [heel(0), heel(120)], [0, 120, 376, 752]).guitarist == 3
}

type Gap = Int where 100 <= it < 900
type Lean = Int where -400 <= it <= 400
type Footing = exact | leaning(Lean) | doubled(Lean) | dropped
data Beat { gap: Gap, footing: Footing }
type Beats = List<Beat> where 3 <= it.size <= 8
type Signal = near_first_step(Round, Lean) | near_last_step(Round, Lean) | by_itself

// Lola dances every repeat alike, and Mateo strums on every step, even past the stop. Returns their
// presses, and the count-in and all eight repeats as they'd fall.
fn choreograph(beats: [Beat], signal: Signal) -> (List<Press>, List<Lap>) {
  var stamps = List.filled_by(beats.size, i => beats[..i].sum(beat => Int(beat.gap)))
  phrase = Phrase.of(stamps.map(heel)) else panic("that's no phrase")
  var laps: List<Lap> = [Lap(phrase, 0, phrase.span + 900)], strums = List<Int>()
  for round in 1..=8 {
    laps.push(Lap(phrase, round, laps[round - 1].end()))
    for i, step in laps[round].repeat.due {
      strums.push(step.at)
      match beats[i].footing {
        :exact => stamps.push(step.at)
        :leaning(lean) => stamps.push(step.at + lean)
        :doubled(lean) => stamps += [step.at, step.at + lean]
        :dropped => continue
      }
    }
  }

  arms: List<Int> = match signal {
    :near_first_step(round, lean) => [laps[round].first_step_at() + lean]
    :near_last_step(round, lean) => [laps[round].last_step_at() + lean]
    :by_itself => []
  }

  presses = stamps.map(at => Press { player: :lola, key: :first, at })
    + strums.map(at => Press { player: :mateo, key: :first, at })
    + arms.map(at => Press { player: :lola, key: :arm, at })
  (presses, laps)
}

// The arm went up after a repeat's last step was due, and a stamp could yet make that the last.
fn is_undecided(session: Session) -> Bool {
  session.show.dance.phase is :dancing(lap)
    and session.show.dance.arm_raised_at is some(raised)
    and lap.last_step_at() < raised <= session.now <= lap.last_step_at() + 200
    and lap.repeat.stamps.size < lap.repeat.due.size
}

test "whenever the arm goes up, the caption agrees with how the dance turns out" (
  beats: Beats,
  signal: Signal,
) {
  (presses, laps) = choreograph(beats, signal)
  turns = presses.map(press => press.at)
    + laps.flat_map(lap => [lap.start, lap.first_step_at(), lap.last_step_at() + 201])
  var moments = turns.flat_map(at => [at - 1, at]).sorted()
  moments.dedup_by(at => at)

  var session = Session([], 0), readings = List<(Int, Text, Bool)>()
  for now in moments {
    session.advance(now)
    for press in presses.filter(press => press.at == now) { session.press(press) }
    readings.push((now, describe(session).detail, is_undecided(session)))
  }

  session.advance(100_000)
  dance = session.show.dance
  (:over(_, ended), some(raised)) =
    (dance.phase, dance.arm_raised_at) else panic("it never stopped")
  for (now, words, was_undecided) in readings {
    if not (max(raised, laps[1].start) <= now < ended) {
      expect words != once_more and words != finish
      continue
    }

    to_come = laps[1..=dance.petals.size].count(lap => now < lap.first_step_at())
    expect to_come <= 1
    expect words == if to_come == 1 and not was_undecided { once_more } else { finish }
  }
}
