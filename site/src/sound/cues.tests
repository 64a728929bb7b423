test "the phrase is clapped back, and nothing sounds in the silence" {
  var show = Show()
  for at in [0, 400, 800] { _ = show.press(:lola, :first, at) }
  show.advance(1700)
  expect timed(show.dance) == [2100, 2500, 2900].map(at => Cue { sound: :clap, at })

  _ = show.press(:lola, :arm, 3400)
  for at in [3676, 4052, 4428] { _ = show.press(:lola, :first, at) }
  show.advance(4700)
  expect show.dance.phase is :silent(_, _) and timed(show.dance).is_empty()
}

test "a key's sound follows its player's role" {
  expect sound_of(Press { player: :lola, key: :second, at: 0 }, Show()) == :toe
  expect sound_of(Press { player: :mateo, key: :second, at: 0 }, Show()) == :strum(0, true)
}

test "the stop after a full carnation is heard as well as seen" {
  var show = Show(), now = 800
  for at in [0, 400, 800] { _ = show.press(:lola, :first, at) }
  while show.dance.petals.size < 7 {
    expect timed(show.dance).all(cue => cue.sound == :clap)
    now += 100
    show.advance(now)
  }

  expect timed(show.dance).count(cue => cue.sound == :snap) == 1
}
