test "the phrase is clapped back, and nothing sounds in the silence" {
  var show = Show()
  for at in [0, 400, 800] { _ = show.press(:lola, :first, at) }
  show.advance(1700)
  expect timed(show.dance) == [2100, 2500, 2900].map(at => Cue { sound: :clap, at })

  _ = show.press(:lola, :arm, 3400)
  for at in [3676, 4052, 4428] { _ = show.press(:lola, :first, at) }
  show.advance(4700)
  expect show.dance.phase is :silent(_, _) and timed(show.dance).is_empty()
}

test "a key's sound follows its player's role" {
  expect sound_of(Press { player: :lola, key: :second, at: 0 }, Show()) == :toe
  expect sound_of(Press { player: :mateo, key: :second, at: 0 }, Show()) == :strum(0, true)
}

test "the stop after a full carnation is heard as well as seen" {
  var show = Show(), now = 800
  for at in [0, 400, 800] { _ = show.press(:lola, :first, at) }
  while show.dance.petals.size < 7 {
    expect timed(show.dance).all(cue => cue.sound == :clap)
    now += 100
    show.advance(now)
  }

  expect timed(show.dance).count(cue => cue.sound == :snap) == 1
}

// One true repeat, with the arm up. Its silence runs from 4629 to 6304.
fn stopped() -> Show {
  var show = Show()
  for at in [0, 400, 800, 3676, 4052, 4428] {
    if at == 3676 { _ = show.press(:lola, :arm, at) }
    _ = show.press(:lola, :first, at)
  }

  show
}

fn claps(show: Show) -> List<Cue> { timed(show.dance).filter(cue => cue.sound is :applause(_)) }

test "the audience claps more, longer and louder for double applause" {
  var clean = stopped(), caught = stopped()
  clean.advance(6303)
  expect claps(clean).is_empty()
  clean.advance(6304)
  _ = caught.press(:mateo, :first, 5000)
  (few, many) = (claps(clean), claps(caught))
  expect (few.size, many.size) == (17, 20) and few.all(cue => cue.at > 6304)
  expect many[19].at - many[0].at > few[16].at - few[0].at and many[0].volume > few[0].volume
}

test "nobody claps for a catch that a stamp lets off, even for a moment" {
  var show = stopped()
  _ = show.press(:mateo, :first, 5000)
  expect claps(show).size > 0 and claps(show).all(cue => cue.at > 5000 + 100 + 60)
  _ = show.press(:lola, :first, 5100)
  expect timed(show.dance).is_empty()
}

test "nobody claps for a clean stop that pays nothing" {
  var show = Show()
  for at in [0, 400, 800] { _ = show.press(:lola, :first, at) }
  _ = show.press(:lola, :arm, 3400)
  for at in [3676, 4202, 4428] { _ = show.press(:lola, :first, at) }
  show.advance(7000)
  expect show.dance.phase is :over(:held, _) and timed(show.dance).is_empty()
}
