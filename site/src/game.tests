// What happens when a show is interrupted.
import test_tabs { css, wait }
import ./playing { begin, first_repeat, headline, invent, play, scores }

with test_tabs

test "a pause holds the dance where it is, and keys do nothing until it goes on" {
  tab = begin("Two players")
  invent(tab, "d f d")
  tab.set_frame_rate(30)
  play(tab, "dj f", 376ms)
  tab.press("escape")
  play(tab, "dj dj", 1s)
  tab.click("Carry on")
  expect headline(tab) == "Ready in 3"
  tab.press("d")
  wait(1800ms + 376ms)
  first_repeat(tab, "dj")
  expect scores(tab) == ["3", "2"] and headline(tab) == "Petal 2 of 8"
}

test "a hidden tab comes back paused, with nothing missed" {
  tab = begin("Two players")
  invent(tab, "d f d")
  tab.hide()
  wait(60s)
  tab.show()
  wait(400ms)
  tab.click("Carry on")
  wait(2s)
  expect headline(tab) == "Petal 1 of 8"
}

test "a stutter pauses the computer's dance too, but only once the repeats have begun" {
  set_time_limit(120s)
  tab = begin("Solo as Mateo")
  tab.set_frame_rate(3)
  wait(5s)
  expect headline(tab) == "Listen to it once"
  wait(4s)
  expect headline(tab) == "Paused"
}

test "a countdown that's interrupted doesn't start a show that has been left" {
  tab = begin("Solo as Lola")
  tab.click("Pause")
  tab.click("Carry on")
  tab.press("escape")
  tab.click("Leave the show")
  wait(2s)
  expect tab.is_visible("Two players") and tab.is_disabled("Pause")
}

test "asking for help pauses the dance" {
  tab = begin("Two players")
  tab.click("Help")
  expect tab.is_visible("The guitar follows the dancer") and tab.has_text(css(".help"), "Once more")
  expect tab.has_text(css(".help"), "a clean stop pays it, a catch pays double")
  tab.press("escape")
  expect not tab.is_visible("The guitar follows the dancer") and headline(tab) == "Paused"
}
