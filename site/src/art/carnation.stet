// One dance's carnation, and the needle that's sewing it.
import ../rules/dance { Dance }
import ../rules/petal { Petal, sew_so_far }
import ./brush { Brush }
import ./geometry { Point, mix, progress, xy }
import ./needlework { Fan }
import ./silk { Silk, cloth }

// The petals spring from the top of the calyx.
pub const heart = xy(0.0, 34.0)

// In the order that they're sewn, so that a short dance still makes a bud.
pub const fans = [
  Fan { angle: 0.0, spread: 0.45, inner: 4.0, outer: 80.0 },
  Fan { angle: -0.95, spread: 0.45, inner: 4.0, outer: 74.0 },
  Fan { angle: 0.95, spread: 0.45, inner: 4.0, outer: 74.0 },
  Fan { angle: 0.0, spread: 0.29, inner: 78.0, outer: 154.0 },
  Fan { angle: -0.59, spread: 0.29, inner: 68.0, outer: 146.0 },
  Fan { angle: 0.59, spread: 0.29, inner: 68.0, outer: 146.0 },
  Fan { angle: -1.2, spread: 0.3, inner: 66.0, outer: 128.0 },
  Fan { angle: 1.2, spread: 0.3, inner: 66.0, outer: 128.0 },
]

pub fn paint(brush: Brush, dance: Dance, silk: Silk, now: Int) {
  brush.at(heart, () => {
    if dance.phase is not :over(_, _) {
      for fan in fans { needlework.chalk(brush, fan) }
    }

    growing = growing_petal(dance, now)
    if growing is some(petal) {
      needlework.paint(brush, fans[dance.petals.size], petal, silk, now)
    }

    // The inner petals lie over the outer ones, but unraveled thread falls over everything.
    whole = dance.petals.size - (if dance.is_caught() { 1 } else { 0 })
    for i in reverse 0..whole { needlework.paint(brush, fans[i], dance.petals[i], silk, now) }
    stem(brush)
    if dance.phase is :over(:caught, at) {
      unraveled = progress(now - at, 1300)
      needlework.chalk(brush, fans[whole])
      needlework.paint(brush, fans[whole], dance.petals[whole], silk, now, unraveled: unraveled)
    }

    if growing is some(petal) { sewing(brush, dance, petal, silk, now) }
  })
}

fn growing_petal(dance: Dance, now: Int) -> Petal? {
  :dancing(lap) = dance.phase else return none
  if lap.is_count_in() { return none }
  sew_so_far(lap.repeat, now)
}

fn stem(brush: Brush) {
  (dark, green, pale) = ("#1f5a44", "#3f9068", "#93cf9c")
  brush.stroke("M0 30 C2 55 -5 75 3 98", green, 4.5)
  for side in [-1.0, 1.0] {
    brush.at(xy(0, 76.0 + side * 7.0), facing: side, () => {
      brush.fill("M0 0 C10 -34 48 -52 74 -34 C46 -40 22 -24 0 0 Z", green)
      brush.stroke("M0 0 C16 -29 47 -46 74 -34 c9 5 4 15 -3 11", pale, 1)
    })
  }

  calyx = "M-17 -9 L-9 -2 L-6 -12 L0 -3 L6 -12 L9 -2 L17 -9 C13 8 14 30 0 38 C-14 30 -13 8 -17 -9 Z"
  brush.shade(calyx, xy(-16, 0), xy(16, 0), [dark, green, dark])
  for x in [-9.0, -4.5, 0.0, 4.5, 9.0] { brush.stroke("M{x} 0 Q{x} 24 0 36", "{pale}99", 0.8) }
}

// The needle punches in at each stamp, and rises again.
fn sewing(brush: Brush, dance: Dance, petal: Petal, silk: Silk, now: Int) {
  :dancing(lap) = dance.phase else return
  stamped_at = lap.repeat.stamps.last()?.at else lap.start - 1000
  place = petal.stitches.count(stitch => stitch.at < stamped_at)
  across = (F64(place) + 0.5) / F64(petal.stitches.size)
  fan = fans[dance.petals.size]
  lift = progress(now - stamped_at - 30, 170)
  brush.glow(fan.point(across, 0.92), 34, silk.light, 0.8 * (1.0 - lift))
  needle(brush, fan.point(across, 0.92), fan.point(across, 0), lift, silk)
}

fn needle(brush: Brush, hole: Point, root: Point, lift: F64, silk: Silk) {
  // It leans toward the middle, to keep clear of the beads.
  slant = xy(if hole.x > 0.0 { -0.75 } else { 0.75 }, -0.66)
  (tip, eye) = (hole + slant * (lift * 10.0), hole + slant * mix(22, 56, lift))
  brush.stroke("M{eye.svg()} Q{(eye + xy(slant.x * 30.0, 50)).svg()} {root.svg()}", silk.light, 1.2)
  brush.at(eye, turn: slant.angle(), () => {
    shape = "M0 {(eye - tip).length()} L-2.8 0 Q0 -10 2.8 0 Z"
    brush.stroke(shape, cloth, 2)
    brush.fill(shape, "#e9eef7")
    brush.oval(xy(0, 1), 0.9, 3.2, cloth)
  })
}
