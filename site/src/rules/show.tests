import ./rehearsal { Rehearsal, raise_arm, stamp, steps_of, strum }

// One true repeat, of which the guitarist meets the first few steps, on both keys.
fn dance_once(edit duet: Rehearsal, met: Int) {
  steps = steps_of(1)
  strums = List.filled_by(met, i => Press {
    ..strum(steps[i].at),
    key: if i == 0 { :first } else { :second },
  })

  duet.play([raise_arm(-276)] + steps.map(stamp) + strums)
  duet.wait_until(6000)
}

test "the players take turns to dance, and their points follow them" {
  var duet = Rehearsal(), scores = List<(Int, Int)>()
  for met in [2, 0, 3, 1] {
    expect not duet.session.show.is_over()
    dance_once(edit duet, met)
    scores.push(duet.scores())
    duet.swap_roles()
  }

  expect scores == [(6, 2), (6, 14), (9, 17), (10, 26)]
  expect duet.session.show.is_over() and duet.session.show.leader() == :mateo
}

test "nobody leads when the scores are level" {
  var duet = Rehearsal()
  dance_once(edit duet, 2)
  expect duet.session.show.leader() == :lola
  duet.swap_roles()
  dance_once(edit duet, 2)
  expect duet.session.show.leader() is none
}

test "the guitarist can't call a stop" {
  var show = Show()
  expect not show.apply(Press { player: :mateo, key: :arm, at: 0 })
  expect not show.dance.arm.is_up()
}
