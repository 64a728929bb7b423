// The show just after a first repeat, whose steps are due at 3676, 4052 and 4428.
fn after_one_repeat(stamps: [Int], strums: [Int]) -> Show {
  var show = Show()
  for at in [0, 400, 800] { _ = show.press(:lola, :first, at) }
  for at in stamps { _ = show.press(:lola, :first, at) }
  for at in strums { _ = show.press(:mateo, :first, at) }
  show.advance(4900)
  show
}

fn tallies(show: Show) -> List<Text> {
  Player.all.map(player => tally(show, player)?.words else "")
}

test "each tally says where the petal's points came from" {
  steps = [3676, 4052, 4428]
  expect tallies(after_one_repeat(steps, [4052])) == ["2 loops  +6", "1 tight  +1"]
  expect tallies(after_one_repeat(steps, [3400, 3676, 4052, 4428]))
    == ["No loops", "3 tight, 1 snag  +2"]
  expect tallies(after_one_repeat([3676], [])) == ["Off the phrase", "0 tight  +0"]
  expect tallies(Show()) == ["", ""]
}

test "the tally counts a strum on a quick step that the dancer drops" {
  var show = Show()
  for at in [0, 200, 400, 2876, 3252] { _ = show.press(:lola, :first, at) }
  for at in [2876, 3064, 3252] { _ = show.press(:mateo, :first, at) }
  show.advance(3700)
  expect tallies(show) == ["Off the phrase", "3 tight  +3"]
}

test "the tally counts every tight stitch, and shows what was really paid" {
  mashed: List<Int> = [3676, 3826, 3976, 4126, 4276, 4428]
  expect tallies(after_one_repeat(mashed, mashed))[1] == "6 tight  +3"
  expect tallies(after_one_repeat(mashed, mashed + [4576]))[1] == "6 tight, 1 snag  +2"
}

test "a guitarist who meets every stamp without a snag crows, though not all of them paid" {
  var show = after_one_repeat([], [])
  for at in [5156, 5300, 5508, 5860] {
    for player in Player.all { _ = show.press(player, :first, at) }
  }

  has_snag = each(false, true)
  if has_snag { _ = show.press(:mateo, :first, 6000) }
  show.advance(6300)
  expect (quip(show, :mateo)?.words else "") == if has_snag { "" } else { "Is that all?" }
}
