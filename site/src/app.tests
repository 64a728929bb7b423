import test_tabs { BrowserTab, becomes_true, css, open_tab, wait }
import ./playing {
  beat, begin, first_repeat, headline, invent, play, scores, skip_dance, skip_to_last_dance,
}

with test_tabs

test "a black shawl hangs in the middle of a lit stage" {
  tab = open_tab("/")
  wait(100ms)
  stage = tab.bounding_box(css(".stage"))
  expect tab.color_at(css("canvas:first-child"), stage.width / 2.0, stage.height / 2.0).r < 40
  expect tab.color_at(css("canvas:first-child"), stage.width / 2.0, 5.0).r > 150
}

test "a repeat scores its tight stitches for the guitar and its loops for the dancer" {
  tab = begin("Two players")
  expect headline(tab) == "Lola, invent a phrase" and tab.is_focused(css("main"))
  invent(tab, "d f d")
  expect headline(tab) == "Petal 1 of 8"
  first_repeat(tab, "dj f dk")
  expect scores(tab) == ["3", "2"] and headline(tab) == "Petal 2 of 8"
}

test "mashing earns neither player anything" {
  set_time_limit(120s)
  tab = begin("Two players")
  invent(tab, "d f d")
  first_repeat(tab, "dfd dfd dfd")
  play(tab, "djk fjk djk", beat(2))
  wait(700ms)
  expect scores(tab) == ["0", "0"] and headline(tab) == "Petal 3 of 8"
}

test "a strum into the silence unravels the last petal, and then the roles swap" {
  set_time_limit(120s)
  tab = begin("Two players")
  invent(tab, "d f d")
  first_repeat(tab, "dj f dk")
  play(tab, "dj fke dj - j", beat(2))
  expect tab.is_visible(
    "Mateo strummed into the silence, and unraveled 3 points. Lola takes double applause: 12."
  )
  expect scores(tab) == ["15", "2"]

  tab.press("space")
  tab.press("space")
  expect tab.is_visible("Dance 2 of 4") and headline(tab) == "Mateo, invent a phrase"
  expect tab.texts(css(".pad:enabled span")) == ["Down", "Up", "Heel", "Toe", "Arm"]
  invent(tab, "k k j")
  first_repeat(tab, "kd k j")
  expect scores(tab) == ["16", "8"]
}

test "a whole show names its winner, and can be saved and played again" {
  set_time_limit(180s)
  tab = begin("Two players")
  for i, beats in ["dej dj dj", "jid j j", "de dj dj", "ji j -"] {
    if i > 0 { tab.click("Swap roles") }
    invent(tab, if i % 2 == 0 { "d d d" } else { "j j j" })
    first_repeat(tab, beats)
    wait(1500ms)
    if i < 3 { expect headline(tab) == "A clean stop" }
  }

  expect headline(tab) == "Mateo wins the shawl, 14 to 10"
  expect tab.is_visible(
    "Mateo didn't finish the phrase and stop, so the petal holds. No applause for Mateo."
  )
  tab.click("Save the shawl")
  expect becomes_true(5s, () => tab.downloads().size == 1)
  expect tab.downloads()[0].name == "catch-my-heels.png" and tab.downloads()[0].body.size > 50_000
  wait(1s)
  tab.click("Play again")
  expect scores(tab) == ["0", "0"] and tab.is_visible("Dance 1 of 4")
}

test "the key that goes on after each dance doesn't throw away the finished shawl" {
  set_time_limit(180s)
  tab = begin("Two players")
  for number in 1..=4 {
    skip_dance(tab, number)
    tab.press("space")
  }

  expect tab.is_visible("Dance 4 of 4") and headline(tab) == "A tie at 0. They share the shawl"
}

test "a strum that misses its pad as Lola is caught doesn't throw away the finished shawl" {
  set_time_limit(180s)
  tab = begin("Two players")
  tab.resize(390, 664)
  skip_to_last_dance(tab)
  play(tab, "jid jd jd - d", beat(1))
  for pause in [200ms, 1700ms] {
    wait(pause)
    for button in ["Play again", "Menu"] {
      box = tab.bounding_box(button)
      tab.finger_down(css("main"), box.x + box.width / 2.0, box.y + box.height - 2.0)
      tab.finger_up()
      expect headline(tab) == "Mateo wins the shawl, 6 to 0" and tab.is_disabled(button)
    }

    if pause == 200ms { tab.click("Save the shawl") }
  }

  wait(200ms)
  expect becomes_true(5s, () => tab.downloads().size == 1)
  tab.tap("Play again")
  expect scores(tab) == ["0", "0"] and tab.is_visible("Dance 1 of 4")
}

test "a held key is one step, and a browser's shortcut is none" {
  tab = begin("Two players")
  play(tab, "d f -", 200ms)
  tab.key_down("d")
  wait(200ms)
  tab.key_repeat("d")
  tab.key_up("d")
  wait(200ms)
  tab.press("alt+f")
  expect tab.is_visible("That's 3 steps. Stand still to keep them.")
}

test "the pads on the screen work like the keys" {
  tab = begin("Two players")
  invent(tab, "d f d")
  for pad in ["first", "second", "first"] {
    tab.click(css(".lola .{pad}"))
    if pad == "second" { tab.click(css(".mateo .first")) }
    wait(beat(1))
  }

  wait(300ms)
  expect scores(tab) == ["6", "1"]
}

test "alone as Lola, the computer plays the guitar and its keys do nothing" {
  tab = begin("Solo as Lola")
  invent(tab, "d f d")
  first_repeat(tab, "djk fjk djk")
  expect scores(tab) == ["0", "3"]
  expect tab.texts(css(".score b")) == ["Lola", "Mateo (CPU)"]
}

test "alone as Mateo, the computer invents a phrase and dances it" {
  set_time_limit(120s)
  tab = begin("Solo as Mateo")
  expect headline(tab) == "Lola invents a phrase"
  wait(8s)
  expect headline(tab) == "Petal 1 of 8"
  expect tab.is_visible("Meet each step with J or K, and watch the arm.")
}

test "the sound can be muted, and turned on again" {
  tab = begin("Two players")
  for is_muted in ["true", "false"] {
    tab.click("Mute")
    tab.press("d")
    expect tab.attribute("Mute", "aria-pressed") == is_muted
  }
}

test "two people can play on a phone, with their fingers down at once" {
  tab = begin("Two players")
  tab.resize(360, 700)
  invent(tab, "d d d")
  for _ in 0..3 {
    tab.finger_down(css(".lola .first"), 20, 20, finger: 1)
    tab.finger_down(css(".mateo .second"), 20, 20, finger: 2)
    tab.finger_up(finger: 1)
    tab.finger_up(finger: 2)
    wait(beat(1))
  }

  wait(300ms)
  expect scores(tab) == ["0", "3"] and not tab.overflows_horizontally(css("html"))
}

test "the pads are on the screen of a small phone that's on its side" {
  tab = begin("Two players")
  tab.resize(640, 360)
  pads = tab.bounding_box(css(".pads.lola"))
  expect pads.y + pads.height <= 360.0
}

// Phones held either way, with and without a browser's bars, and both sides of each breakpoint.
const windows = [
  (320, 460), (360, 700), (567, 420), (568, 280), (568, 320), (640, 280), (640, 360), (640, 480),
  (640, 481), (641, 280), (641, 481), (666, 280), (667, 280), (844, 340), (1080, 481), (1081, 480),
  (1081, 481),
]

// The parts of the page that stick out of a window, or lie over the stage.
fn misfits(tab: BrowserTab) -> List<Text> {
  var found = List<Text>()
  for (width, height) in windows {
    tab.resize(width, height)
    stage = tab.bounding_box(css(".stage"))
    for part in [".score.lola", ".score.mateo", ".tools", ".pads.lola", ".pads.mateo", ".prompt"] {
      box = tab.bounding_box(css(part))
      (right, bottom) = (box.x + box.width, box.y + box.height)
      is_inside = box.x >= 0.0 and box.y >= 0.0 and right <= F64(width) and bottom <= F64(height)
      is_clear = bottom <= stage.y or box.y >= stage.y + stage.height
      if not (is_inside and is_clear) { found.push("{part} at {width} by {height}") }
    }
  }

  found
}

test "everything fits the window, from the title to the end of a show" {
  set_time_limit(180s)
  tab = open_tab("/")
  tab.set_frame_rate(5)
  var found = misfits(tab)
  tab.click("Two players")
  found += misfits(tab)
  for number in 1..=4 {
    if number > 1 { tab.click("Swap roles") }
    skip_dance(tab, number)
    if number == 1 or number == 4 { found += misfits(tab) }
  }

  expect tab.is_visible("Play again") and found == []
}

test "so do the hint and a flourish's caption, after the first dance and the last" {
  set_time_limit(180s)
  tab = begin("Two players")
  tab.resize(568, 320)
  invent(tab, "d d d")
  var found = misfits(tab)
  play(tab, "dj dj dej - j", beat(1))
  expect tab.is_visible(
    "Mateo strummed into the silence, and unraveled 3 points. Lola takes double applause, with a flourish: 26."
  )
  found += misfits(tab)

  tab.resize(568, 320)
  tab.click("Swap roles")
  skip_to_last_dance(tab, from: 2)
  play(tab, "jd jd jid - d", beat(1))
  expect tab.is_visible(
    "Lola strummed into the silence, and unraveled 3 points. Mateo takes double applause, with a flourish: 26."
  )
  expect tab.is_visible("Play again") and found + misfits(tab) == []
}

test "so does the computer's name, beside a score that applause has taken to three figures" {
  set_time_limit(180s)
  tab = begin("Solo as Lola")
  tab.resize(568, 320)
  skip_dance(tab, 1)
  tab.click("Swap roles")
  expect becomes_true(30s, () => headline(tab) == "A clean stop")
  expect scores(tab)[1].size == 3 and misfits(tab) == []
}

test "the caption signals a raised arm, which can be lowered only before the repeats" {
  tab = begin("Two players")
  tab.press("e")
  expect tab.is_visible("A raised arm stops the dance after one petal. E lowers it.")
  tab.press("e")
  invent(tab, "d f d")
  tab.press("i")
  expect tab.is_visible("Lola can raise an arm with E to stop, best between the last two beads.")
  play(tab, "e e", 50ms)
  expect tab.is_visible("The arm is up. Finish the phrase, then not a sound.")
}

test "an arm that's raised just after the last stamp doesn't call for silence yet" {
  tab = begin("Two players")
  invent(tab, "d f d")
  play(tab, "dj fj dj", beat(1))
  wait(8ms)
  tab.press("e")
  wait(250ms)
  expect tab.texts(css(".prompt p")) == ["The arm is up. Once more, then not a sound."]
}

test "nothing that's clicked at random breaks the page" {
  set_time_limit(180s)
  tab = begin("Solo as Mateo")
  tab.run_random_steps(25)
  expect tab.count(css(".score")) == 2
}
