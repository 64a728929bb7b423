// Steps that the page's tests share.
import test_tabs { BrowserTab, css, open_tab, wait }

// Presses are judged by their own times, so a few frames a second are enough.
pub fn begin(choice: Str) -> BrowserTab {
  tab = open_tab("/")
  tab.set_frame_rate(5)
  tab.click(choice)
  tab
}

// Presses each word's letters together, with a gap between the words. A dash is a rest.
pub fn play(tab: BrowserTab, beats: Str, gap: Duration) {
  for i, beat in beats.split(' ').list() {
    if i > 0 { wait(gap) }
    for key in beat.replace("-", "").chars { tab.press("{key}") }
  }
}

// Invents three even steps, and waits until the first repeat's first step is due.
pub fn invent(tab: BrowserTab, steps: Str) {
  play(tab, steps, 400ms)
  wait(900ms + 1600ms + 376ms)
}

// Plays the first repeat, and waits until the second's first step is due.
pub fn first_repeat(tab: BrowserTab, beats: Str) {
  play(tab, beats, 376ms)
  wait(376ms + 352ms)
}

pub fn scores(tab: BrowserTab) -> List<Text> { tab.texts(css(".score strong")) }

pub fn headline(tab: BrowserTab) -> Text { tab.texts(css(".prompt h2")).join("") }
