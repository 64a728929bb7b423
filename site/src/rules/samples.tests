// Values that the tests of the rules share.
import ./phrase { Phrase, Step }

pub fn heel(at: Int) -> Step { Step { foot: :heel, at } }
pub fn toe(at: Int) -> Step { Step { foot: :toe, at } }

// With its rest of 800 ms, this takes two seconds.
pub fn four_even_steps() -> Phrase {
  Phrase.of([heel(0), toe(400), toe(800), heel(1200)]) else panic("four steps make a phrase")
}
