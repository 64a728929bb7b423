import ../caption { describe }
import ./petal { Repeat, sew }
import ./phrase { Step }
import ./rehearsal { due_at, played, zero }
import ./samples { heel, toe }
import ./script { Script, exactly, perform }

fn danced(due: [Step], stamps: [Step]) -> Petal {
  var repeat = Repeat(due)
  for stamp in stamps { repeat.add_stamp(stamp) }
  sew(repeat)
}

test "a kept repeat adds 1 for each step, and 1 more for each that's at most 300 ms after the last" {
  (second, third, applause) = each((301, 602, 3), (300, 601, 4), (301, 601, 4), (300, 600, 5))
  due = [heel(0), toe(second), heel(third)]
  expect at_stake([danced(due, due)]) == applause
}

test "a step is quick by when it's due, and not by when it's stamped" {
  expect at_stake([danced([heel(0), toe(400), heel(800)], [heel(100), toe(300), heel(800)])]) == 3
  expect at_stake([danced([heel(0), toe(300), heel(800)], [heel(-100), toe(400), heel(800)])]) == 4
}

test "a ragged repeat leaves the applause, and an unfinished one loses it until she earns more" {
  due = [heel(0), toe(400), heel(800)]
  (kept, ragged) = (danced(due, due), danced(due, [heel(0), toe(600), heel(800)]))
  unfinished = each(
    danced(due, [heel(0), toe(601), heel(800)]),
    danced(due, [heel(0), heel(400), heel(800)]),
    danced(due, due + [heel(900)]),
    danced(due, due[..2]),
  )

  petals = [kept, kept, ragged, unfinished, ragged, kept]
  expect List.filled_by(7, sewn => at_stake(petals[..sewn])) == [0, 3, 6, 6, 0, 0, 3]
}

// Moves the second repeat's toe, and its strum.
fn with_toe_at(repeats: Int, at: Int) -> Script {
  var script = exactly(repeats)
  script.stamps[4].at = at
  script.strums[4] = at
  script
}

test "a clean stop pays the applause, and neither the meter nor the score gives the stop away" {
  var seen = perform(exactly(2))
  expect seen.session.show.dance.phase == :over(:held, zero + 4036)
  expect seen.meter == [3, 6] and seen.meter_times == [1128, 4036] and seen.first_scored_at == 4036
  expect seen.ending() == ("A clean stop", 6, 6) and seen.says("Lola takes 6 in applause.")

  seen.session.swap_roles()
  expect seen.session.show.dance.applause_shown() == 0 and seen.session.show.score(:lola) == 6
}

test "a catch pays double, unless a stamp lets the guitarist off" {
  var script = exactly(2)
  script.strums.push(due_at(3, 1))
  caught = perform(script)
  expect caught.ending() == ("Caught!", 12, 3) and caught.says("Lola takes double applause: 12.")
  expect caught.meter == [3, 12] and caught.meter_times == [1128, due_at(3, 1)]

  let_off = perform(Script { ..script, stamps: script.stamps + [heel(due_at(3, 1) + 100)] })
  expect let_off.ending() == ("No trap", 0, 6) and let_off.says("No applause for Lola.")
  expect let_off.meter == [3, 12, 0]

  too_late = perform(Script { ..script, stamps: script.stamps + [heel(due_at(3, 1) + 101)] })
  expect too_late.ending() == ("Caught!", 12, 3) and too_late.meter == [3, 12]
}

test "a step that's over 100 ms out earns no applause, and one that's over 200 ms out loses it" {
  (at, meter, times) = each<(Int, List<Int>, List<Int>)>(
    (1932, [3, 6, 9], [1128, 2536, 5348]),
    (1933, [3, 6], [1128, 5348]),
    (2032, [3, 6], [1128, 5348]),
    (2033, [3, 0, 3], [1128, 2536, 5348]),
  )

  ending = ("A clean stop", meter[meter.size - 1], 9)
  prompt = perform(with_toe_at(3, at))
  expect prompt.meter == meter and prompt.meter_times == times and prompt.ending() == ending
  expect perform(with_toe_at(3, at), late: (at, 2600)).ending() == ending
}

test "the meter is put right by a step that's reported late" {
  seen = perform(with_toe_at(3, 1932), late: (1932, 2600))
  expect seen.meter == [3, 0, 6, 9] and seen.meter_times == [1128, 2536, 2600, 5348]
}

test "a ragged last repeat adds nothing, but its catch doubles what she had" {
  var script = with_toe_at(2, 1982)
  script.strums.push(due_at(3, 1))
  expect perform(script).ending() == ("Caught!", 6, 3)
}

test "a stop with nothing at stake pays nothing, even for a catch" {
  var script = exactly(1)
  script.stamps[1].at += 150
  if each(false, true) { script.strums.push(due_at(2, 1)) }
  seen = perform(script)
  expect seen.ending().0 != "No trap" and seen.ending().1 == 0
  expect seen.says("No applause for Lola.") and seen.meter == []
}

test "her loops are hers whether or not the applause is paid" {
  var script = exactly(2)
  script.strums.remove_range(0, 3)
  expect perform(script).ending() == ("A clean stop", 15, 3)
  script.stamps.truncate(5)
  expect perform(script).ending() == ("No trap", 9, 3)
}

test "steps earn more once the pace has made them quick" {
  seen = perform(Script { ..exactly(8), arm: none })
  expect seen.meter == [3, 6, 9, 12, 17, 22, 27, 32] and seen.ending() == ("A clean stop", 32, 24)
}

test "steps that were invented alike may be due a millisecond either side of quick" {
  script = exactly(1, phrase: [heel(0), toe(320), heel(640)])
  expect script.strums == [0, 300, 601] and perform(script).ending() == ("A clean stop", 4, 3)
}

test "the most daring dance earns 15 a repeat" {
  var script = exactly(8, phrase: List.filled_by(8, i => heel(i * 180)))
  seen = perform(script)
  expect seen.meter == List.filled_by(8, i => 15 * (i + 1))
  expect seen.ending() == ("A clean stop", 120, 64)
  script.strums.push(script.strums[63] + 500)
  expect perform(script).ending() == ("Caught!", 240, 56)
}

fn with_arm_at(repeats: Int, at: Int) -> Script { Script { ..exactly(repeats), arm: at } }

test "an arm after the next-to-last step is a flourish, which shows only once the dance is over" {
  late = perform(with_arm_at(2, due_at(2, 2) + 1))
  expect late.meter == [3, 16] and late.meter_times == [1128, 4036] and late.first_scored_at == 4036
  expect late.ending() == ("A clean stop", 16, 6)
  expect late.says("Lola takes 16 in applause, with a flourish.")

  on_the_step = perform(with_arm_at(2, due_at(2, 2)))
  expect on_the_step.ending() == ("A clean stop", 6, 6)
    and on_the_step.says("Lola takes 6 in applause.")
}

test "a catch doubles a flourish, and a stamp that lets the guitarist off takes it back" {
  var script = with_arm_at(2, due_at(2, 3))
  script.strums.push(due_at(3, 1))
  caught = perform(script)
  expect caught.ending() == ("Caught!", 32, 3)
  expect caught.says("Lola takes double applause, with a flourish: 32.")

  let_off = perform(Script { ..script, stamps: script.stamps + [heel(due_at(3, 1) + 100)] })
  expect let_off.ending() == ("No trap", 0, 6) and let_off.says("No applause for Lola.")
  expect not let_off.session.show.dance.is_flourish_paid()
}

test "an arm that's followed by another repeat is no flourish, but one before a late last stamp is" {
  once_more = perform(with_arm_at(3, 2200))
  expect once_more.ending() == ("A clean stop", 9, 9)
    and once_more.says("Lola takes 9 in applause.")

  var script = with_arm_at(2, 2200)
  script.stamps[5].at = 2234
  script.strums[5] = 2234
  expect perform(script).ending() == ("A clean stop", 16, 6)
  expect perform(script, late: (2234, 2700)).ending() == ("A clean stop", 16, 6)
}

test "a flourish is added to applause that has been built up again" {
  var script = with_arm_at(3, 3400)
  script.stamps.remove_range(4, 5)
  seen = perform(script)
  expect seen.meter == [3, 0, 13] and seen.ending() == ("A clean stop", 13, 9)
}

test "a late arm earns nothing if she doesn't finish the phrase" {
  var script = with_arm_at(2, 2000)
  script.stamps.truncate(5)
  seen = perform(script)
  expect seen.ending() == ("No trap", 0, 6) and seen.says("No applause for Lola.")
}

test "nor if she finishes it without keeping to it" {
  (toe_at, paid, words) = each(
    (1932, 16, "Lola takes 16 in applause, with a flourish."),
    (1933, 3, "Lola takes 3 in applause."),
  )

  seen = perform(Script { ..with_toe_at(2, toe_at), arm: 2000 })
  expect seen.ending() == ("A clean stop", paid, 6) and seen.says(words)

  var never_kept = with_arm_at(1, 600)
  never_kept.stamps[0].at += 101
  expect perform(never_kept).ending().1 == 0
}

test "the seventh repeat can end in a flourish, but the eighth's arm has gone up by itself" {
  (repeats, dancer, guitarist) = each((7, 37, 21), (8, 32, 24))
  script = exactly(repeats)
  last_toe = script.stamps[repeats * 3 - 2].at
  expect perform(Script { ..script, arm: last_toe + 50 }).ending()
    == ("A clean stop", dancer, guitarist)
}

test "in a longer phrase too, the arm has to wait for the next-to-last step" {
  script = exactly(7, phrase: List.filled_by(8, i => heel(i * 180)))
  (wait, paid) = each((0, 105), (1, 115))
  expect perform(Script { ..script, arm: script.stamps[54].at + wait }).ending()
    == ("A clean stop", paid, 56)
}

test "an arm is late by when it's pressed, and not by when it's reported" {
  (pressed, paid) = each((1831, 6), (1833, 16))
  expect perform(with_arm_at(2, pressed), late: (pressed, 2050)).ending()
    == ("A clean stop", paid, 6)
}

test "a flourish isn't handed on to the next dancer" {
  var duet = played(with_arm_at(1, 500).presses())
  duet.wait_until(3500)
  expect describe(duet.session).headline == "A clean stop" and duet.scores() == (13, 3)

  duet.swap_roles()
  duet.play(exactly(1).presses())
  duet.wait_until(3500)
  expect describe(duet.session).detail.ends_with(". Mateo takes 3 in applause.")
  expect duet.scores() == (16, 6)
}
