import ./samples { four_even_steps, heel, toe }

test "a phrase keeps the dancer's own feet and timing" {
  phrase = Phrase.of([heel(5000), toe(5170), heel(5520)]) else panic("it was refused")
  expect phrase.steps == [heel(0), toe(170), heel(520)]
  expect phrase.span == 520
}

test "the rest is a whole number of the longest gap" {
  expect Phrase.of([heel(0), toe(170), heel(520)])?.rest == 1050
  expect four_even_steps().rest == 800
}

test "two steps are too few for a phrase, and nine are too many" {
  expect Phrase.of([heel(0), toe(300)]) is none
  expect Phrase.of(List.filled_by(9, i => heel(i * 200))) is none
}

test "the last repeat is nearly twice as fast as the phrase was invented" {
  phrase = four_even_steps()
  expect [phrase.length(0), phrase.length(1), phrase.length(8)] == [2000, 1880, 1040]
}
