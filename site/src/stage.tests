// These read the canvas back, a pixel at a time.
import test_tabs { BrowserTab, TestColor, css, wait }
import ./art/carnation
import ./art/geometry { Point, polar }
import ./playing { begin, first_repeat, invent, play, scores }

with test_tabs

// The color of a canvas, at a point that's measured from the middle of the hoop.
fn color_at(tab: BrowserTab, point: Point, canvas: Str = "canvas[role=img]") -> TestColor {
  stage = tab.bounding_box(css(".stage"))
  camera = Camera.fit(xy(stage.width, stage.height))
  pixel = camera.origin + point * camera.scale
  tab.color_at(css(canvas), pixel.x, pixel.y)
}

test "the beads show the phrase's feet, spaced as they were stamped" {
  tab = begin("Two players")
  play(tab, "d f - f", 200ms)
  wait(1100ms)

  // With its rest the phrase takes 1400 ms, so the toes are one and three sevenths of a turn on.
  (heel, toe) =
    (TestColor { r: 255, g: 107, b: 116, a: 255 }, TestColor { r: 248, g: 236, b: 212, a: 255 })
  beside_letter = xy(11, 0)
  expect color_at(tab, polar(0, 158) + beside_letter) == heel
  expect color_at(tab, polar(0.898, 158) + beside_letter) == toe
  expect color_at(tab, polar(1.795, 158) + beside_letter).a == 0
  expect color_at(tab, polar(2.693, 158) + beside_letter) == toe
}

// Which of a petal's three ribs are filled with satin. A stray thread can't cover all these points.
fn filled_ribs(tab: BrowserTab, petal: Int) -> List<Bool> {
  [0.17, 0.5, 0.83].map(across => {
    [0.5, 0.62, 0.74, 0.84].all(along => {
      color = color_at(tab, carnation.heart + carnation.fans[petal].point(across, along))
      color.a == 255 and color.r > 140 and color.g < 95
    })
  })
}

test "the shawl records which stitches were met, and which petal was unraveled" {
  set_time_limit(120s)
  tab = begin("Two players")
  invent(tab, "d f d")
  first_repeat(tab, "dj fj d")
  play(tab, "d fje dj - -", 352ms)
  expect filled_ribs(tab, 0) == [true, true, false]
  expect filled_ribs(tab, 1) == [false, true, true]
  expect filled_ribs(tab, 2) == [false, false, false]

  tab.press("j")
  wait(2s)
  expect filled_ribs(tab, 0) == [true, true, false]
  expect filled_ribs(tab, 1) == [false, false, false]
}

test "a strum on a quick step that the dancer drops is sewn tight, and scores" {
  set_time_limit(120s)
  tab = begin("Two players")
  play(tab, "d f d", 200ms)
  wait(900ms + 1200ms + 376ms)

  // The arm ends the dance here, so that no needle lies across the petal.
  play(tab, "dje j dj", 188ms)
  wait(800ms)
  expect scores(tab) == ["0", "3"]
  expect filled_ribs(tab, 0) == [true, true, true]
}

test "the dancer's raised arm shows well within the warning" {
  tab = begin("Two players")
  invent(tab, "d f d")
  above_her_head = xy(-415, -160)
  expect color_at(tab, above_her_head).a == 0
  tab.press("e")
  wait(350ms)
  expect color_at(tab, above_her_head).a == 255
}

test "a finished flower stays in the shawl's corner until the show is left" {
  set_time_limit(120s)
  tab = begin("Two players")
  invent(tab, "d f d")
  play(tab, "dje fj dj - d", 376ms)
  tab.click("Swap roles")
  wait(1800ms)
  (first_petal, room_canvas) = (xy(-257, -124), "canvas:first-child")
  expect color_at(tab, first_petal, canvas: room_canvas).r > 140
  expect filled_ribs(tab, 0) == [false, false, false]

  tab.click("Pause")
  tab.click("Leave the show")
  wait(400ms)
  expect color_at(tab, first_petal, canvas: room_canvas).r < 40
}
