import ./rules/phrase { Step }
import ./rules/rehearsal { Rehearsal, due_at, last_step, played, stamp, steps_of, strum, together }
import ./rules/samples { heel, toe }

fn tallies(show: Show) -> List<Text> {
  Player.all.map(player => tally(show, player)?.words else "")
}

// The tallies just after the first repeat.
fn tallies_for(stamps: [Step], strums: [Int]) -> List<Text> {
  var duet = played(stamps.map(stamp) + strums.map(strum))
  duet.wait_until(1224)
  tallies(duet.session.show)
}

test "each tally says where the petal's points came from" {
  steps = steps_of(1)
  expect tallies_for(steps, [due_at(1, 2)]) == ["2 loops  +6", "1 tight  +1"]
  expect tallies_for(steps, [-276] + steps.map(step => step.at))
    == ["No loops", "3 tight, 1 snag  +2"]
  expect tallies_for([heel(0)], []) == ["Off the phrase", "0 tight  +0"]
  expect tallies(Show()) == ["", ""]
}

test "the tally counts a strum on a quick step that the dancer drops" {
  var duet = Rehearsal(phrase: [heel(0), heel(200), heel(400)])
  duet.play(together([heel(0), heel(376)]) + [strum(188)])
  duet.wait_until(824)
  expect tallies(duet.session.show) == ["Off the phrase", "3 tight  +3"]
}

test "the tally counts every tight stitch, and shows what was really paid" {
  mashed: List<Int> = [0, 150, 300, 450, 600, last_step]
  expect tallies_for(mashed.map(heel), mashed)[1] == "6 tight  +3"
  expect tallies_for(mashed.map(heel), mashed + [900])[1] == "6 tight, 1 snag  +2"
}

test "a guitarist who meets every stamp without a snag crows, though not all of them paid" {
  var duet = played(together(steps_of(2) + [toe(1624)]))
  has_snag = each(false, true)
  if has_snag { duet.report(strum(2324)) }
  duet.wait_until(2624)
  expect (quip(duet.session.show, :mateo)?.words else "")
    == if has_snag { "" } else { "Is that all?" }
}
