// The tablao: a lamplit wall with two arches onto the night, and a wooden floor.
import math { tau }
import ./brush { Brush, box }
import ./geometry { Point, polar, scatter, xy }
import ./layout { Camera }

const arch = "M-104 0 V-262 H-92 C-136 -330 -96 -414 0 -446 C96 -414 136 -330 92 -262 H104 V0 Z"

const skyline = "M-110 0 V-118 l26 -14 l26 14 v-20 h18 v-84 h5 v-22 h5 v-14 l5 -16 l5 16 v14 h5 v22"
  + " h5 v104 h22 a24 26 0 0 1 48 0 h14 v-12 l20 -12 l20 12 V0 Z"

pub fn paint(brush: Brush, camera: Camera) {
  (from, to) = (camera.top_left(), camera.bottom_right())
  feet = camera.layout.feet
  horizon = feet.y - 74.0
  wall(brush, from, to)
  tiles(brush, to.x, horizon)
  for side in [-1.0, 1.0] {
    brush.at(xy(side * feet.x, horizon), facing: side, () => doorway(brush))
  }

  floor(brush, horizon, to)
  for side in [-1.0, 1.0] {
    brush.at(xy(side * feet.x, feet.y), facing: 4.0, () => brush.glow(xy(0, 0), 62, "#ffcf8a", 0.6))
  }

  dusk = ["#1a0609d0", "#1a060910", "#1a060900", "#1a060900", "#1a060900", "#1a060900"]
  for side in [-1.0, 1.0] {
    brush.shade(box(0, from.y, side * to.x, to.y - from.y), xy(side * to.x, 0), xy(0, 0), dusk)
  }
}

fn wall(brush: Brush, from: Point, to: Point) {
  brush.fill(box(from.x, from.y, to.x - from.x, to.y - from.y), "#8f3d1f")
  brush.glow(xy(0, 110), 800, "#f6b55e", 0.95)
  for i in 0..500 {
    spot = xy(scatter(i) * to.x, (from.y + to.y + scatter(i + 900) * (to.y - from.y)) / 2.0)
    tint = if i % 2 == 0 { "#fff2cf08" } else { "#5a1d0a07" }
    brush.oval(spot, 26.0 + 20.0 * scatter(i + 50), 9, tint, tilt: scatter(i + 7) * 0.5)
  }
}

fn tiles(brush: Brush, reach: F64, horizon: F64) {
  size = 44.0
  top = horizon - size * 2.0
  brush.fill(box(-reach, top - 9.0, reach * 2.0, size * 2.0 + 9.0), "#1f4d57")
  columns = (reach / size).to_int_clamped(0, 200) + 1
  for column in -columns..=columns {
    for row in [0.5, 1.5] {
      brush.at(xy(F64(column) * size, top + row * size), () => tile(brush))
    }
  }
}

pub fn tile(brush: Brush) {
  brush.fill(box(-21.5, -21.5, 43, 43), "#d8b47e")
  for turn in [0.0, tau / 8.0] {
    brush.at(xy(0, 0), turn: turn, () => brush.fill(box(-12, -12, 24, 24), "#2f6a70"))
  }

  brush.dot(xy(0, 0), 5.5, "#d99a3c")
  for corner in 0..4 {
    brush.dot(polar((F64(corner) + 0.5) * tau / 4.0, 25), 3, "#a8502a")
  }
}

fn doorway(brush: Brush) {
  brush.stroke(arch, "#6e2a16", 30)
  brush.stroke(arch, "#e9c48c", 24)
  brush.dashed(0, 17, () => brush.stroke(arch, "#a8502a", 8))
  brush.shade(arch, xy(0, -446), xy(0, -90), ["#1b3556", "#37718a", "#8db3a6"])
  brush.inside(arch, () => {
    for i in 0..26 {
      star = xy(scatter(i + 31) * 110.0, -350.0 + scatter(i + 77) * 90.0)
      brush.dot(star, 1.0 + scatter(i) * 0.5, "#fff6dcb0")
    }

    brush.fill(skyline, "#3d6877")
    brush.stroke(arch, "#12203066", 10)
  })
}

fn floor(brush: Brush, horizon: F64, to: Point) {
  boards = box(-to.x, horizon, to.x * 2.0, to.y - horizon)
  brush.shade(boards, xy(0, horizon), xy(0, horizon + 150.0), ["#3b1a10", "#7a4020", "#4a2213"])
  for i in -40..=40 {
    x = F64(i) * 52.0
    brush.line([xy(x, horizon), xy(x * (1.0 + (to.y - horizon) / 260.0), to.y)], "#24100a70", 1.5)
  }
}
