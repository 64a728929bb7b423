import ../../rules/show { Press }

test "the strumming hand follows the guitarist's own keys" {
  var session = Session([], 0)
  session.press(Press { player: :mateo, key: :second, at: 100 })
  session.press(Press { player: :lola, key: :first, at: 130 })
  pose = guitarist_pose(session)
  expect pose.strum_age == 30 and pose.stroke == -1.0
}

test "the dancer stops dead, and looks over her shoulder only at a guitarist who's caught" {
  var session = Session([:lola, :mateo], each(0..12))
  session.advance(30_000)
  pose = dancer_pose(session)
  expect pose.arm == 1.0 and pose.sway == 0.0
  expect (pose.mood == :sly and pose.turned == 1.0) == session.show.dance.is_caught()
}
