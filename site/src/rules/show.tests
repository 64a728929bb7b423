// Dances one true repeat of three steps, and the guitarist meets the first few.
fn Show.dance_once(edit self, met: Int) {
  dancer = @dancer()
  for at in [0, 400, 800] { _ = @press(dancer, :first, at) }
  _ = @press(dancer, :arm, 3400)
  for i, at in [3676, 4052, 4428] {
    _ = @press(dancer, :first, at)
    if i < met {
      _ = @press(dancer.other(), if i == 0 { :first } else { :second }, at)
    }
  }

  @advance(10_000)
}

test "the players take turns to dance, and their points follow them" {
  var show = Show(), scores = List<(Int, Int)>()
  for met in [2, 0, 3, 1] {
    expect not show.is_over()
    show.dance_once(met)
    scores.push((show.score(:lola), show.score(:mateo)))
    _ = show.swap_roles()
  }

  expect scores == [(6, 2), (6, 14), (9, 17), (10, 26)]
  expect show.is_over() and show.leader() == :mateo
}

test "nobody leads when the scores are level" {
  var show = Show()
  show.dance_once(2)
  expect show.leader() == :lola and show.swap_roles()
  show.dance_once(2)
  expect show.leader() is none
}

test "the guitarist can't call a stop" {
  var show = Show()
  expect not show.press(:mateo, :arm, 0)
  expect show.dance.arm_raised_at is none
}
