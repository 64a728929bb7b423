import ../../rules/session { Press }

test "the strumming hand follows the guitarist's own keys" {
  var session = Session([], 0)
  session.press(Press { player: :mateo, key: :second, at: 100 })
  session.press(Press { player: :lola, key: :first, at: 130 })
  pose = guitarist_pose(session)
  expect pose.strum_age == 30 and pose.stroke == -1.0
}
