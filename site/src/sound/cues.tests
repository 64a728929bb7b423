import ../rules/rehearsal {
  Rehearsal, due_at, last_step, played, raise_arm, stamp, steps_of, strum, usual, zero,
}
import ../rules/samples { heel, toe }

test "the phrase is clapped back, and nothing sounds in the silence" {
  var duet = Rehearsal()
  duet.wait_until(-1976)
  expect timed(duet.dance()) == usual.map(step => Cue { sound: :clap, at: zero - 1576 + step.at })

  duet.play([raise_arm(-276)] + steps_of(1).map(stamp))
  duet.wait_until(1024)
  expect duet.dance().phase is :silent(_, _) and timed(duet.dance()).is_empty()
}

test "a key's sound follows its player's role" {
  expect sound_of(Press { player: :lola, key: :second, at: 0 }, Show()) == :toe
  expect sound_of(Press { player: :mateo, key: :second, at: 0 }, Show()) == :strum(0, true)
}

test "the stop after a full carnation is heard as well as seen" {
  var duet = Rehearsal()
  while duet.dance().petals.size < 7 {
    expect timed(duet.dance()).all(cue => cue.sound == :clap)
    duet.session.advance(duet.session.now + 100)
  }

  expect timed(duet.dance()).count(cue => cue.sound == :snap) == 1
}

// One true repeat, with the arm up. Its silence runs from 953 to 2628.
fn stopped() -> Rehearsal { played([raise_arm(0)] + steps_of(1).map(stamp)) }

fn claps(duet: Rehearsal) -> List<Cue> {
  timed(duet.dance()).filter(cue => cue.sound is :applause(_))
}

test "the audience claps more, longer and louder for double applause" {
  var clean = stopped(), caught = stopped()
  clean.wait_until(2627)
  expect claps(clean).is_empty()
  clean.wait_until(2628)
  caught.report(strum(1324))
  (few, many) = (claps(clean), claps(caught))
  expect (few.size, many.size) == (17, 20) and few.all(cue => cue.at > zero + 2628)
  expect many[19].at - many[0].at > few[16].at - few[0].at and many[0].volume > few[0].volume
}

test "nobody claps for a catch that a stamp lets off, even for a moment" {
  var duet = stopped()
  duet.report(strum(1324))
  expect claps(duet).size > 0 and claps(duet).all(cue => cue.at > zero + 1324 + 100 + 60)
  duet.report(stamp(heel(1324 + 100)))
  expect timed(duet.dance()).is_empty()
}

test "nobody claps for a clean stop that pays nothing" {
  ragged = [heel(0), toe(due_at(1, 2) + 150), heel(last_step)]
  var duet = played([raise_arm(-276)] + ragged.map(stamp))
  duet.wait_until(3324)
  expect duet.dance().phase is :over(:held, _) and timed(duet.dance()).is_empty()
}
