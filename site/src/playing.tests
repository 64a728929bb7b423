// Steps that the page's tests share.
import test_tabs { BrowserTab, css, open_tab, wait }
import ./rules/rehearsal { due_at, last_step, usual, zero }

// Presses are judged by their own times, so a few frames a second are enough.
pub fn begin(choice: Str) -> BrowserTab {
  tab = open_tab("/")
  tab.set_frame_rate(5)
  tab.click(choice)
  tab
}

// Presses each word's letters together, with a gap between the words. A dash is a rest.
pub fn play(tab: BrowserTab, beats: Str, gap: Duration) {
  for i, word in beats.split(' ').list() {
    if i > 0 { wait(gap) }
    for key in word.replace("-", "").chars { tab.press("{key}") }
  }
}

// The time between the usual phrase's steps, in this repeat.
pub fn beat(repeat: Int) -> Duration { Duration.from_ms(due_at(repeat, 2) - due_at(repeat, 1)) }

// Invents three steps at the usual phrase's pace, and waits until the first repeat's first step is
// due.
pub fn invent(tab: BrowserTab, steps: Str) {
  play(tab, steps, Duration.from_ms(usual[1].at))
  wait(Duration.from_ms(zero - usual[2].at))
}

// Plays the first repeat, and waits until the second's first step is due.
pub fn first_repeat(tab: BrowserTab, beats: Str) {
  play(tab, beats, beat(1))
  wait(Duration.from_ms(due_at(2, 1) - last_step))
}

// Gets to the end of this dance, counting from 1, with the arm raised at once and nothing scored.
pub fn skip_dance(tab: BrowserTab, number: Int) {
  invent(tab, if number % 2 == 1 { "d d de" } else { "j j ji" })
  wait(1200ms)
}

// Skips the dances from this one on, until the first step of the last one is due. It's Mateo's.
pub fn skip_to_last_dance(tab: BrowserTab, from: Int = 1) {
  for number in from..4 {
    skip_dance(tab, number)
    tab.click("Swap roles")
  }

  invent(tab, "j j j")
}

pub fn scores(tab: BrowserTab) -> List<Text> { tab.texts(css(".score strong")) }

pub fn headline(tab: BrowserTab) -> Text { tab.texts(css(".prompt h2")).join("") }
