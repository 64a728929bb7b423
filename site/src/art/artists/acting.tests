import ../../rules/phrase { Step }
import ../../rules/rehearsal { due_at, house_dance, played, raise_arm, stamp, steps_of, strum }
import ../../rules/samples { heel }
import ../../rules/show { Press }

test "the strumming hand follows the guitarist's own keys" {
  pose = guitarist_pose(played([Press { ..strum(100), key: :second }, stamp(heel(130))]).session)
  expect pose.strum_age == 30 and pose.stroke == -1.0
}

test "the dancer stops dead, and looks over her shoulder only at a guitarist who's caught" {
  session = house_dance(each(0..12))
  pose = dancer_pose(session)
  expect pose.arm == 1.0 and pose.sway == 0.0
  expect (pose.mood == :sly and pose.turned == 1.0) == session.show.dance.is_caught()
}

// These end at 1128, 2536 and 3848.
const three_repeats = steps_of(1) + steps_of(2) + steps_of(3)

// The audience at this time, if Lola stamps those steps, and raises her arm.
fn watching(stamps: [Step], now: Int, arm: Int = due_at(3, 1)) -> spectator.Pose {
  var duet = played((stamps.map(stamp) + [raise_arm(arm)]).filter(press => press.at <= now))
  duet.wait_until(now)
  spectator.Pose { ..audience_pose(duet.dance(), duet.session.now), blinking: none }
}

const at_rest = spectator.Pose { lean: 0.0, slump: 0.0, clapping: 0.0 }
const slumped = spectator.Pose { lean: 0.0, slump: 1.0, clapping: 0.0 }

test "the audience leans in with each tally, holds still in the silence, and then claps" {
  stamps = three_repeats
  expect watching(stamps, 1128) == at_rest
  (first, second) = (watching(stamps, 2536), watching(stamps, 2924))
  expect 0.0 < watching(stamps, 1174).lean < first.lean < second.lean

  // The silence runs from 3721 to 5348.
  for now in [3720, 3721, 3848, 4324, 5348] { expect watching(stamps, now) == second }
  expect watching(stamps, 5824).lean > second.lean and watching(stamps, 5824).clapping == 1.0
  expect watching(stamps, 8324).clapping == 0.0
}

test "it takes in a flourish only when the dance is over, and then someone throws a carnation" {
  stamps = three_repeats
  late = due_at(3, 2) + 1
  for now in [3324, 3721, 4324, 5348] {
    expect watching(stamps, now, arm: late) == watching(stamps, now)
  }

  (cheering, plain) = (watching(stamps, 5724, arm: late), watching(stamps, 5724))
  expect cheering.lean > plain.lean and (cheering.throwing, plain.throwing) == (1.0, 0.0)
  expect watching(stamps, 6324, arm: late).throwing == 0.0
}

test "it slumps when the applause is lost, until she earns more" {
  stamps = steps_of(1) + steps_of(3)
  expect watching(stamps, 2536).lean > 0.0 and watching(stamps, 2536).slump == 0.0
  expect watching(stamps, 2924) == slumped and watching(stamps, 5348) == slumped
  expect watching(stamps, 5824).lean > 0.0 and watching(stamps, 5824).slump == 0.0
}

test "it slumps at a stop that she spoils, but not if there was nothing to lose" {
  expect watching(three_repeats + [heel(4324)], 4824) == slumped
  expect watching([], each(1824, 4824)) == at_rest
}
