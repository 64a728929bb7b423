fn house_dance(seed: Int) -> Session {
  var session = Session([:lola, :mateo], seed)
  session.advance(30_000)
  session
}

test "the house dancer keeps to her phrase, and stops after five petals or more" {
  dance = house_dance(each(0..12)).show.dance
  expect dance.petals.size >= 5 and dance.petals.all(petal => petal.is_kept)
  expect dance.phase is :over(:held | :caught, _)
}

test "the house guitarist is good, but drops stitches and is sometimes caught" {
  dances = List.filled_by(24, seed => house_dance(seed).show.dance)
  petals = dances.flat_map(dance => dance.petals)
  (tight, loose) = (petals.sum(p => p.count(:tight)), petals.sum(p => p.count(:loose)))
  expect tight / 20 < loose < tight / 3
  expect 2 <= dances.count(dance => dance.is_caught()) <= 14
}

test "the frame rate doesn't change what the house plays" {
  var session = Session([:lola, :mateo], 3)
  for now in 0..30_000 by 7 { session.advance(now) }
  expect session.show.dance.petals == house_dance(3).show.dance.petals
}

test "the house leaves a person's part alone, and a person can't play the house's" {
  var session = Session([:mateo], 0)
  session.press(Press { player: :mateo, key: :first, at: 10 })
  session.advance(5000)
  expect session.presses.is_empty()
}
