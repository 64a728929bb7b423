import ./petal { Repeat, sew }
import ./phrase { Step }
import ./samples { heel, toe }

fn danced(due: [Step], stamps: [Step]) -> Petal {
  var repeat = Repeat(due)
  for stamp in stamps { repeat.add_stamp(stamp) }
  sew(repeat)
}

test "a kept repeat adds 1 for each step, and 1 more for each that's at most 300 ms after the last" {
  (second, third, applause) = each((301, 602, 3), (300, 601, 4), (301, 601, 4), (300, 600, 5))
  due = [heel(0), toe(second), heel(third)]
  expect at_stake([danced(due, due)]) == applause
}

test "a step is quick by when it's due, and not by when it's stamped" {
  expect at_stake([danced([heel(0), toe(400), heel(800)], [heel(100), toe(300), heel(800)])]) == 3
  expect at_stake([danced([heel(0), toe(300), heel(800)], [heel(-100), toe(400), heel(800)])]) == 4
}

test "a ragged repeat leaves the applause, and an unfinished one loses it until she earns more" {
  due = [heel(0), toe(400), heel(800)]
  (kept, ragged) = (danced(due, due), danced(due, [heel(0), toe(600), heel(800)]))
  unfinished = each(
    danced(due, [heel(0), toe(601), heel(800)]),
    danced(due, [heel(0), heel(400), heel(800)]),
    danced(due, due + [heel(900)]),
    danced(due, due[..2]),
  )

  petals = [kept, kept, ragged, unfinished, ragged, kept]
  expect List.filled_by(7, sewn => at_stake(petals[..sewn])) == [0, 3, 6, 6, 0, 0, 3]
}
