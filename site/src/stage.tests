// These read the canvas back, a pixel at a time.
import math { tau }
import test_tabs { BrowserTab, TestColor, css, wait }
import ./art/carnation
import ./art/geometry { Point, polar }
import ./playing { beat, begin, first_repeat, headline, invent, play, scores, skip_to_last_dance }
import ./rules/show { Player }

with test_tabs

// The color of a canvas, at a point that's measured from the middle of the hoop.
fn color_at(tab: BrowserTab, point: Point, canvas: Str = "canvas[role=img]") -> TestColor {
  stage = tab.bounding_box(css(".stage"))
  camera = Camera.fit(xy(stage.width, stage.height))
  pixel = camera.origin + point * camera.scale
  tab.color_at(css(canvas), pixel.x, pixel.y)
}

test "the beads show the phrase's feet, spaced as they were stamped" {
  tab = begin("Two players")
  play(tab, "d f - f", 200ms)
  wait(1100ms)

  // With its rest the phrase takes 1400 ms, so the toes are one and three sevenths of a turn on.
  (heel, toe) =
    (TestColor { r: 255, g: 107, b: 116, a: 255 }, TestColor { r: 248, g: 236, b: 212, a: 255 })
  beside_letter = xy(11, 0)
  expect color_at(tab, polar(0, 158) + beside_letter) == heel
  expect color_at(tab, polar(0.898, 158) + beside_letter) == toe
  expect color_at(tab, polar(1.795, 158) + beside_letter).a == 0
  expect color_at(tab, polar(2.693, 158) + beside_letter) == toe
}

// Which of the beads at these parts of a turn have a star.
fn stars(tab: BrowserTab, turns: [F64]) -> List<Bool> {
  turns.map(turn => {
    color = color_at(tab, polar(turn * tau, 158) + polar(tau * 3.0 / 8.0, 23))
    color.a > 200 and color.r < 120 and color.b > 170
  })
}

test "a bead has a star while its step is quick, at the pace that the hoop is showing" {
  set_time_limit(180s)
  tab = begin("Two players")
  tab.set_frame_rate(4)
  invent(tab, "d f d")
  turns = [0.0, 0.25, 0.5]

  // The fifth repeat begins at 5064, and each look is taken with the spark far from the beads.
  wait(5050ms)
  expect headline(tab) == "Petal 4 of 8" and stars(tab, turns) == [false, false, false]
  wait(1100ms)
  expect headline(tab) == "Petal 5 of 8" and stars(tab, turns) == [false, true, true]
}

test "so it has as it's invented and counted in, and a millisecond decides it" {
  tab = begin("Two players")
  tab.press("d")
  for gap in [300ms, 301ms] {
    wait(gap)
    tab.press("f")
  }

  // A turn is 4 s until the phrase is closed, and then its length with its rest.
  wait(500ms)
  expect stars(tab, [0.0, 300.0 / 4000.0, 601.0 / 4000.0]) == [false, true, false]
  wait(600ms)
  expect stars(tab, [0.0, 300.0 / 1504.0, 601.0 / 1504.0]) == [false, true, false]

  // The longest loops come this near to it.
  for i in -3..=3 {
    expect color_at(tab, polar(1.253 + F64(i) * 0.05, 136)).a == 0
  }
}

// Which of a petal's three ribs are filled with satin. A stray thread can't cover all these points.
fn filled_ribs(tab: BrowserTab, petal: Int) -> List<Bool> {
  [0.17, 0.5, 0.83].map(across => {
    [0.5, 0.62, 0.74, 0.84].all(along => {
      color = color_at(tab, carnation.heart + carnation.fans[petal].point(across, along))
      color.a == 255 and color.r > 140 and color.g < 95
    })
  })
}

test "the shawl records which stitches were met, and which petal was unraveled" {
  set_time_limit(120s)
  tab = begin("Two players")
  invent(tab, "d f d")
  first_repeat(tab, "dj fj d")
  play(tab, "d fje dj - -", beat(2))
  expect filled_ribs(tab, 0) == [true, true, false]
  expect filled_ribs(tab, 1) == [false, true, true]
  expect filled_ribs(tab, 2) == [false, false, false]

  tab.press("j")
  wait(2s)
  expect filled_ribs(tab, 0) == [true, true, false]
  expect filled_ribs(tab, 1) == [false, false, false]
}

// Lola's first loops are pink if they score.
type Thread = pink | gray | other

fn thread_at(tab: BrowserTab, petal: Int, across: F64, along: F64) -> Thread {
  color = color_at(tab, carnation.heart + carnation.fans[petal].point(across, along))
  match (color.r, color.g, color.b, color.a) {
    (255, 107, 116, 255) => :pink
    (139, 135, 148, 255) => :gray
    else => :other
  }
}

// A loop sways, but its neck stays in the middle of its rib.
fn necks(tab: BrowserTab, petal: Int) -> List<Thread> {
  [1.0, 3.0, 5.0].map(sixths => thread_at(tab, petal, sixths / 6.0, 0.5))
}

test "a loop is in the dancer's color if it scores, and gray if it doesn't" {
  set_time_limit(180s)
  tab = begin("Two players")
  tab.resize(1280, 800, pixel_ratio: 2.0)
  tab.set_frame_rate(4)
  invent(tab, "d f d")
  first_repeat(tab, "d fj d")

  // The wrong foot on the last step turns the earlier loop gray too.
  play(tab, "d fje -", beat(2))
  expect thread_at(tab, 1, 1.0 / 6.0, 0.5) == :pink
  tab.press("f")
  wait(600ms)
  expect scores(tab) == ["6", "2"]
  expect necks(tab, 0) == [:pink, :other, :pink]
  expect necks(tab, 1) == [:gray, :other, :gray]
  expect necks(tab, 2) == [:other, :other, :other]
}

test "a strum on a quick step that the dancer drops is sewn tight, and scores" {
  set_time_limit(120s)
  tab = begin("Two players")
  play(tab, "d f d", 200ms)
  wait(900ms + 1200ms + 376ms)

  // The arm ends the dance here, so that no needle lies across the petal.
  play(tab, "dje j dj", 188ms)
  wait(800ms)
  expect scores(tab) == ["0", "3"]
  expect filled_ribs(tab, 0) == [true, true, true]
}

// `feet` is where Mateo stands on such a screen, and Lola stands opposite.
table Device     | width: Int | height: Int | feet: Point {
  laptop         | 1280       | 800         | xy(450, 358)
  upright_phone  | 360        | 700         | xy(235, 765)
  sideways_phone | 700        | 360         | xy(450, 358)
}

// Gets as far as the first step of this player's first repeat.
fn begin_dancing(dancer: Player, device: Device) -> BrowserTab {
  tab = begin("Two players")
  tab.resize(device.width, device.height, pixel_ratio: if device == :laptop { 1.0 } else { 2.0 })
  tab.set_frame_rate(4)
  invent(tab, "d d d")
  if dancer == :mateo {
    first_repeat(tab, "e - -")
    tab.click("Swap roles")
    invent(tab, "j j j")
  }

  tab
}

// Whether there's a pale forearm beside the dancer's head, and a red fan or a black hat above it.
fn signal(tab: BrowserTab, dancer: Player, device: Device) -> (Bool, Bool) {
  side = if dancer == :lola { -1.0 } else { 1.0 }
  wrist = device.feet - xy(46, 432)
  prop = device.feet - (if dancer == :lola { xy(28, 505) } else { xy(3, 491) })
  arm = color_at(tab, xy(side * wrist.x, wrist.y))
  held = color_at(tab, xy(side * prop.x, prop.y))

  // The seams between the fan's leaves aren't quite opaque.
  is_held_up = held.a > 240 and held.g < 60 and (held.r > 120) == (dancer == :lola)
  (arm.a == 255 and arm.r > 200 and arm.g > 150, is_held_up)
}

test "either dancer's arm shows within the warning, on any screen" {
  set_time_limit(180s)
  (dancer, device) = (
    each(Player.lola, Player.mateo),
    each(Device.laptop, Device.upright_phone, Device.sideways_phone),
  )
  tab = begin_dancing(dancer, device)
  expect signal(tab, dancer, device) == (false, false)
  if device == :laptop {
    tab.press(if dancer == :lola { "e" } else { "i" })
  } else {
    tab.tap(css(".{dancer.name} .arm"))
  }

  wait(250ms)
  expect signal(tab, dancer, device) == (true, true)

  // All of the canvas is in the window, and clear of the scores and the pads.
  canvas = tab.bounding_box(css("canvas[role=img]"))
  (above, below) = (tab.bounding_box(css("header")), tab.bounding_box(css("footer")))
  expect canvas.x == 0.0 and canvas.width == F64(device.width)
  expect 0.0 <= above.y + above.height <= canvas.y
  expect canvas.y + canvas.height <= below.y <= F64(device.height)
}

test "so does the arm that goes up by itself, just under the seventh petal's tally on a phone" {
  set_time_limit(180s)
  dancer = each(Player.lola, Player.mateo)
  tab = begin_dancing(dancer, :upright_phone)

  // Seven repeats take 8512 ms, and the first began 376ms ago.
  wait(8135ms)
  expect headline(tab) == "Petal 7 of 8" and signal(tab, dancer, :upright_phone) == (false, false)
  wait(1ms + 250ms)
  expect headline(tab) == "Petal 8 of 8" and signal(tab, dancer, :upright_phone) == (true, true)
  expect tab.is_visible("The arm is up. Finish the phrase, then not a sound.")
}

test "the sign for one more repeat hangs beside the hoop, clear of the flower, beads and arm" {
  set_time_limit(180s)
  device = each(Device.upright_phone, Device.sideways_phone)
  tab = begin_dancing(:lola, device)
  (paper, margin) = (TestColor { r: 248, g: 236, b: 212, a: 255 }, xy(211, -5))
  play(tab, "dj dj dj", beat(1))
  wait(8ms)
  expect color_at(tab, margin) != paper

  tab.press("e")
  wait(500ms)
  expect color_at(tab, margin) == paper and signal(tab, :lola, device) == (true, true)

  // The needle is about to sew the second petal, and lies across the first's left rib.
  (root, calyx) = (color_at(tab, xy(0, 8)), color_at(tab, xy(2, 50)))
  expect filled_ribs(tab, 0)[1..] == [true, true]
    and root.r > root.g + 60
    and calyx.g > calyx.r + 40

  // Nothing lies over the places where finished flowers rest, above it and below the hoop.
  for resting in [
    xy(200, -130), xy(250, -170), xy(250, -70), xy(320, -80), xy(0, 200), xy(40, 230),
  ] {
    for canvas in ["canvas[role=img]", ".audience"] {
      expect color_at(tab, resting, canvas: canvas).a == 0
    }
  }

  // A bead at its largest lies between these distances from the middle.
  for i in 0..32 {
    for radius in [130.0, 186.0] { expect color_at(tab, polar(F64(i) * 0.2, radius)) != paper }
  }
}

// Whether the student, who sits at the right, is seen upright, leaning in, or with a hanging hand.
fn student(tab: BrowserTab) -> List<Bool> {
  colors = [xy(273, 152), xy(237, 162), xy(228, 273)].map(
    point => color_at(tab, point, canvas: ".audience")
  )
  [colors[0].a == 255, colors[1].a == 255, colors[2].r > 150]
}

test "the audience is seen to lean in, and to slump" {
  set_time_limit(180s)
  tab = begin("Two players")
  invent(tab, "d f d")
  expect student(tab) == [true, false, false]
  first_repeat(tab, "d f d")
  play(tab, "d f d", beat(2))
  wait(900ms)
  expect student(tab) == [false, true, false]
  wait(1300ms)
  expect student(tab) == [false, false, true]
}

// Whether the green cup of a thrown carnation is on the floor in front of this player.
fn has_carnation(tab: BrowserTab, player: Player, device: Device = :laptop) -> Bool {
  cup = device.feet + xy(-67, 12)
  color = color_at(tab, xy(if player == :lola { -cup.x } else { cup.x }, cup.y))
  color.a == 255 and color.g > color.r + 40
}

// Whether anything is painted in front of the thrower's face.
fn hides_thrower(tab: BrowserTab, dancer: Player, device: Device) -> Bool {
  face = if device == :upright_phone { xy(116, 572) } else { xy(282, 174) }
  [xy(0, 0), xy(16, -10), xy(16, 6), xy(10, 20)].any(offset => {
    point = face + offset
    color_at(tab, xy(if dancer == :lola { -point.x } else { point.x }, point.y)).a > 0
  })
}

test "a flourish's carnation is thrown once it's paid, and lies at the dancer's feet until the swap" {
  set_time_limit(180s)
  (dancer, device) =
    each((Player.lola, Device.sideways_phone), (Player.mateo, Device.upright_phone))
  tab = begin_dancing(dancer, device)
  play(tab, if dancer == :lola { "d d ed" } else { "j j ij" }, beat(1))
  wait(1750ms)
  expect headline(tab) == "Petal 1 of 8" and not has_carnation(tab, dancer, device: device)

  tab.set_frame_rate(10)
  for _ in 0..12 {
    wait(100ms)
    expect not hides_thrower(tab, dancer, device)
  }

  tab.set_frame_rate(4)
  for pause in [0s, 5s] {
    wait(pause)
    expect Player.all.filter(player => has_carnation(tab, player, device: device)) == [dancer]
  }

  tab.click("Swap roles")
  wait(250ms)
  expect not Player.all.any(player => has_carnation(tab, player, device: device))
}

test "none is thrown for an arm that isn't late, or for a catch that a stamp lets off" {
  set_time_limit(180s)
  (beats, ending, is_thrown) = each(
    ("d d ed - j", "Caught!", true),
    ("d ed d - j", "Caught!", false),
    ("d d ed - jd", "No trap", false),
  )

  tab = begin_dancing(:lola, :laptop)
  play(tab, beats, beat(1))
  wait(1500ms)
  expect headline(tab) == ending and has_carnation(tab, :lola) == is_thrown
}

test "the last dance's carnation lies there until the show is left or played again" {
  set_time_limit(180s)
  tab = begin("Two players")
  tab.resize(700, 360, pixel_ratio: 2.0)
  skip_to_last_dance(tab)
  play(tab, "j j ij - d", beat(1))
  wait(3200ms)
  expect has_carnation(tab, :mateo)
  tab.click(each("Play again", "Menu"))
  wait(250ms)
  expect not Player.all.any(player => has_carnation(tab, player))
}

test "a finished flower stays in the shawl's corner until the show is left" {
  set_time_limit(120s)
  tab = begin("Two players")
  invent(tab, "d f d")
  play(tab, "dje fj dj - d", beat(1))
  tab.click("Swap roles")
  wait(1800ms)
  (first_petal, room_canvas) = (xy(-257, -124), "canvas:first-child")
  expect color_at(tab, first_petal, canvas: room_canvas).r > 140
  expect filled_ribs(tab, 0) == [false, false, false]

  tab.click("Pause")
  tab.click("Leave the show")
  wait(400ms)
  expect color_at(tab, first_petal, canvas: room_canvas).r < 40
}
