// The applause that a dancer builds up, and has to stop to collect.
import ./course { built_up, ends_in_flourish, quick_steps_in }
import ./lap { Lap }
import ./petal { Petal, Repeat, finishes, keeps_to }

pub const points_for_a_flourish = 10

// What's at stake once these petals have been sewn.
pub fn at_stake(petals: [Petal]) -> Int {
  claim every repeats: List<Repeat> {
    if are_records_of(petals, repeats) { result == built_up(repeats[..petals.size]) }
  }

  var applause = 0
  for petal in petals {
    if petal.is_kept {
      applause += petal.steps + petal.quick_steps
    } else if not petal.is_finished {
      applause = 0
    }
  }

  applause
}

// The petals tell how the first of these repeats were danced.
spec fn are_records_of(petals: [Petal], repeats: [Repeat]) -> Bool {
  petals.size <= repeats.size and every i, petal in petals {
    petal.is_kept == keeps_to(repeats[i].due, repeats[i].stamps)
      and petal.is_finished == finishes(repeats[i])
      and petal.steps == repeats[i].due.size
      and petal.quick_steps == quick_steps_in(repeats[i].due)
  }
}

// Whether an arm that was pressed at this time earns a flourish, if this repeat is the last.
pub fn earns_flourish(last: Repeat, pressed: Int) -> Bool {
  pressed > last.due[last.due.size - 2].at and last.is_kept()
}

// No repeat is worth more than twice its steps, and one that strayed from the phrase is worth none.
pub proof fn only_kept_repeats_earn(repeats: [Repeat]) {
  claim 0 <= built_up(repeats) <= repeats.sum(repeat => if keeps_to(repeat.due, repeat.stamps) {
    2 * repeat.due.size
  } else {
    0
  })

  if repeats.size > 0 { only_kept_repeats_earn(repeats[..repeats.size - 1]) }
}

// An arm that was up before the last repeat began is no flourish, however late it was in its own.
pub proof fn once_more_is_no_flourish(earlier: [Repeat], last: Lap, pressed: Int) {
  claim if pressed <= last.start { not ends_in_flourish(earlier + [last.repeat], pressed) }
}

// After a repeat that she didn't finish, it's as if the dance had only then begun.
pub proof fn none_survives_an_unfinished_repeat(repeats: [Repeat], unfinished: Int) {
  require 0 <= unfinished < repeats.size and not finishes(repeats[unfinished])
  claim built_up(repeats) == built_up(repeats[unfinished + 1..])

  if unfinished < repeats.size - 1 {
    none_survives_an_unfinished_repeat(repeats[..repeats.size - 1], unfinished)
  }
}
