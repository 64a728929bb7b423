test "every sound can be heard, and dies away without a click" {
  sound: Sound = each(
    :heel,
    :toe,
    :clap,
    :snap,
    :strum(0, false),
    :strum(3, true),
    :unravel,
    :applause(0),
    :applause(3),
  )
  wave = samples(sound)
  expect wave[..samples_in(0.03)].any(level => level.abs() > 0.15)
  expect wave[wave.size - 50..].all(level => level.abs() < 0.01)
}

test "the A string repeats 110 times a second" {
  wave = pluck(45)
  mismatch = List.filled_by(200, i => {
    List.filled_by(2000, at => (wave[5000 + at] - wave[5300 + i + at]).abs()).sum()
  })

  expect mismatch.find(mismatch.min() else 0.0) == 401 - 300
}
