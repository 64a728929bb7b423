// What happens when a show is interrupted.
import test_tabs { BrowserTab, css, wait }
import ./playing { beat, begin, first_repeat, headline, invent, play, scores }
import ./rules/rehearsal { due_at, steps_of }

with test_tabs

test "a pause holds the dance where it is, and keys do nothing until it goes on" {
  tab = begin("Two players")
  invent(tab, "d f d")
  tab.set_frame_rate(30)
  play(tab, "dj f", beat(1))
  tab.press("escape")
  play(tab, "dj dj", 1s)
  tab.click("Carry on")
  expect headline(tab) == "Ready in 3"
  tab.press("d")
  wait(1800ms + beat(1))
  first_repeat(tab, "dj")
  expect scores(tab) == ["3", "2"] and headline(tab) == "Petal 2 of 8"
}

test "a hidden tab comes back paused, with nothing missed" {
  tab = begin("Two players")
  invent(tab, "d f d")
  tab.hide()
  wait(60s)
  tab.show()
  wait(400ms)
  tab.click("Carry on")
  wait(2s)
  expect headline(tab) == "Petal 1 of 8"
}

test "a stutter pauses the computer's dance too, but only once the repeats have begun" {
  set_time_limit(120s)
  tab = begin("Solo as Mateo")
  tab.set_frame_rate(3)
  wait(5s)
  expect headline(tab) == "Listen to it once"
  wait(4s)
  expect headline(tab) == "Paused"
}

test "a countdown that's interrupted doesn't start a show that has been left" {
  tab = begin("Solo as Lola")
  tab.click("Pause")
  tab.click("Carry on")
  tab.press("escape")
  tab.click("Leave the show")
  wait(2s)
  expect tab.is_visible("Two players") and tab.is_disabled("Pause")
}

test "asking for help pauses the dance" {
  tab = begin("Two players")
  tab.click("Help")
  expect tab.is_visible("The guitar follows the dancer") and tab.has_text(css(".help"), "Once more")
  expect tab.has_text(css(".help"), "a clean stop pays it, a catch pays double")
  tab.press("escape")
  expect not tab.is_visible("The guitar follows the dancer") and headline(tab) == "Paused"
}

// Presses each of these keys at its time, given that it's now `from`, and then waits until `until`.
fn play_between(tab: BrowserTab, from: Int, keys: [(Int, Str)], until: Int) {
  var now = from
  for (at, letters) in keys.sorted_by(((at, _)) => at) {
    wait(Duration.from_ms(at - now))
    play(tab, letters, 0ms)
    now = at
  }

  wait(Duration.from_ms(until - now))
}

// Both have played the first repeat exactly, and the second's first step is due.
fn at_second_repeat() -> BrowserTab {
  tab = begin("Two players")
  tab.resize(700, 360)
  invent(tab, "d f d")
  first_repeat(tab, "dj fj dj")
  tab
}

// They play these keys in the second. There's a pause, and "Ready in 3" has just appeared.
fn paused_at(pause: Int, before: [(Int, Str)]) -> BrowserTab {
  tab = at_second_repeat()
  play_between(tab, due_at(2, 1), before, pause)
  tab.press("escape")
  wait(300ms)
  tab.click("Carry on")
  tab
}

// How that dance ends. The countdown ends at the time that the pause began.
fn ending(before: [(Int, Str)], pause: Int, after: [(Int, Str)]) -> Text {
  tab = paused_at(pause, before)
  play_between(tab, pause - 1800, after, 4400)
  "{headline(tab)}, {scores(tab).join(" to ")}"
}

const until_last_step: [(Int, Str)] = [(due_at(2, 1), "dj"), (due_at(2, 2), "fj"), (2000, "e")]

test "a step that's played in the countdown's last 200 ms counts, at its own time" {
  set_time_limit(180s)
  (early, expected) =
    each((20, "A clean stop, 16 to 6"), (150, "A clean stop, 3 to 6"), (201, "No trap, 0 to 5"))

  expect ending(until_last_step, 2174, [(2174 - early, "dj")]) == expected
}

test "every step that's due just after a pause keeps both players' whole allowances" {
  set_time_limit(180s)
  (notice, lean) = (each(0, 60, 128), each(-100, 100))
  tab = at_second_repeat()
  play_between(tab, due_at(2, 1), [(due_at(2, 1), "dj")], 1500)

  // Her stamp leans away from its step, and his strum as far again.
  var now = 1500
  for step in steps_of(2)[1..] + steps_of(3) {
    (due, foot) = (step.at, if step.foot == :heel { "d" } else { "f" })
    wait(Duration.from_ms(due - notice - now))
    tab.press("escape")
    tab.click("Carry on")
    now = due + 200
    play_between(tab, due - notice - 1800, [(due + lean, foot), (due + 2 * lean, "j")], now)
  }

  fourth: [(Int, Str)] = [(due_at(4, 1), "dj"), (due_at(4, 2), "fj"), (due_at(4, 3), "dj")]
  play_between(tab, now, [(3750, "e")] + fourth, 6700)
  expect headline(tab) == "A clean stop" and scores(tab) == ["12", "12"]
}

test "a step that was played before the pause is ignored if it's played again" {
  set_time_limit(180s)
  expect ending(until_last_step + [(due_at(2, 3), "dj")], 2190, [
    (due_at(2, 3) + each(0, 36), "dj"),
  ]) == "A clean stop, 16 to 6"
}

test "a step that was dropped can't be made up earlier in the countdown" {
  set_time_limit(180s)
  expect ending([(due_at(2, 1), "dj"), (due_at(2, 2), "j"), (2000, "e")], 2174, [
    (due_at(2, 2), "f"), (due_at(2, 3), "dj"),
  ]) == "No trap, 0 to 6"
}

test "the countdown has three beats of 600 ms" {
  tab = paused_at(1500, [])
  tab.set_frame_rate(10)
  wait(50ms)
  for expected in ["Ready in 3", "Ready in 2", "Ready in 1", "Petal 2 of 8"] {
    wait(100ms)
    expect headline(tab) == expected
    wait(400ms)
    expect headline(tab) == expected
    wait(100ms)
  }
}
