import ../../rules/show { Press }

test "the strumming hand follows the guitarist's own keys" {
  var session = Session([], 0)
  session.press(Press { player: :mateo, key: :second, at: 100 })
  session.press(Press { player: :lola, key: :first, at: 130 })
  pose = guitarist_pose(session)
  expect pose.strum_age == 30 and pose.stroke == -1.0
}

test "the dancer stops dead, and looks over her shoulder only at a guitarist who's caught" {
  var session = Session([:lola, :mateo], each(0..12))
  session.advance(30_000)
  pose = dancer_pose(session)
  expect pose.arm == 1.0 and pose.sway == 0.0
  expect (pose.mood == :sly and pose.turned == 1.0) == session.show.dance.is_caught()
}

// Lola's steps in her first three repeats. These end at 4804, 6212 and 7524.
const repeats = [[3676, 4052, 4428], [5156, 5508, 5860], [6540, 6868, 7196]]

// The audience at this time, if Lola stamps at those, and raises her arm.
fn watching(stamps: [Int], now: Int, arm: Int = 6540) -> spectator.Pose {
  var session = Session([], 0)
  presses = ([0, 400, 800] + stamps).map(at => Press { player: :lola, key: :first, at })
    + [Press { player: :lola, key: :arm, at: arm }]
  for press in presses.sorted_by(press => press.at).filter(press => press.at <= now) {
    session.press(press)
  }

  session.advance(now)
  spectator.Pose { ..audience_pose(session.show.dance, now), blinking: none }
}

const at_rest = spectator.Pose { lean: 0.0, slump: 0.0, clapping: 0.0 }
const slumped = spectator.Pose { lean: 0.0, slump: 1.0, clapping: 0.0 }

test "the audience leans in with each tally, holds still in the silence, and then claps" {
  stamps = repeats.flat_map(steps => steps[..])
  expect watching(stamps, 4804) == at_rest
  (first, second) = (watching(stamps, 6212), watching(stamps, 6600))
  expect 0.0 < watching(stamps, 4850).lean < first.lean < second.lean

  // The silence runs from 7397 to 9024.
  for now in [7396, 7397, 7524, 8000, 9024] { expect watching(stamps, now) == second }
  expect watching(stamps, 9500).lean > second.lean and watching(stamps, 9500).clapping == 1.0
  expect watching(stamps, 12_000).clapping == 0.0
}

test "it takes in a flourish only when the dance is over, and then someone throws a carnation" {
  stamps = repeats.flat_map(steps => steps[..])
  for now in [7000, 7397, 8000, 9024] {
    expect watching(stamps, now, arm: 6869) == watching(stamps, now)
  }

  (cheering, plain) = (watching(stamps, 9400, arm: 6869), watching(stamps, 9400))
  expect cheering.lean > plain.lean and (cheering.throwing, plain.throwing) == (1.0, 0.0)
  expect watching(stamps, 10_000, arm: 6869).throwing == 0.0
}

test "it slumps when the applause is lost, until she earns more" {
  stamps = repeats[0][..] + repeats[2][..]
  expect watching(stamps, 6212).lean > 0.0 and watching(stamps, 6212).slump == 0.0
  expect watching(stamps, 6600) == slumped and watching(stamps, 9024) == slumped
  expect watching(stamps, 9500).lean > 0.0 and watching(stamps, 9500).slump == 0.0
}

test "it slumps at a stop that she spoils, but not if there was nothing to lose" {
  expect watching(repeats.flat_map(steps => steps[..]) + [8000], 8500) == slumped
  expect watching([], each(5500, 8500)) == at_rest
}
