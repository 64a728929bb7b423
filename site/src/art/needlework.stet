// One petal in thread. It's a fan that opens upward from the origin, with a rib for each stitch.
import ../rules/petal { Petal, Stitch }
import ../rules/timing { allowance }
import ./brush { Brush }
import ./geometry { Point, mix, polar, progress, scatter, xy }
import ./silk { Silk, cloth, gray }

// A petal's place in the flower. `spread` is half of its angle.
pub data Fan { angle: F64, spread: F64, inner: F64, outer: F64 }

// `across` goes from 0 at the petal's left edge to 1 at its right, and `along` from root to rim.
pub fn Fan.point(self, across: F64, along: F64) -> Point {
  side = across * 2.0 - 1.0
  rim = @outer - 15.0 * side * side
  polar(@angle + side * @spread * mix(0.8, 1, along), mix(@inner, rim, along))
}

fn Fan.seed(self) -> Int { (@angle * 100.0 + @outer * 7.0).to_int_clamped() }

// The pattern that's chalked on the cloth.
pub fn chalk(brush: Brush, fan: Fan) {
  rim = List.filled_by(11, i => fan.point(F64(i) / 10.0, if i % 2 == 0 { 0.9 } else { 1.0 }))
  brush.line([fan.point(0, 0)] + rim + [fan.point(1, 0)], "#cfd4ff2e", 1)
}

pub fn in_order(petal: Petal) -> List<Stitch> { petal.stitches.sorted_by(stitch => stitch.at) }

// One stitch's share of a petal.
data Rib { fan: Fan, from: F64, to: F64, seed: Int }

fn Rib.point(self, across: F64, along: F64) -> Point { @fan.point(mix(@from, @to, across), along) }

// `unraveled` goes from 0 to 1 as the tight stitches come out.
pub fn paint(brush: Brush, fan: Fan, petal: Petal, silk: Silk, now: Int, unraveled: F64 = 0.0) {
  share = 1.0 / F64(petal.stitches.size)
  for i, stitch in in_order(petal) {
    rib = Rib { fan, from: F64(i) * share, to: F64(i + 1) * share, seed: fan.seed() + i * 31 }
    age = now - stitch.at
    if age < 0 { continue }
    match stitch.kind {
      :tight => {
        if unraveled < 1.0 {
          satin(brush, rib, silk, progress(age + 30, 130) * (1.0 - unraveled))
        }

        if unraveled > 0.0 { dangle(brush, rib, silk, unraveled, now) }
      }
      :loose => {
        color = if petal.is_kept { silk.light } else { gray }
        loose_loop(brush, rib, color, progress(age - allowance, 250), now)
      }
      :gap => brush.dot(rib.point(0.5, 0.9), 1.6, gray)
    }
  }

  for i in 0..petal.snags { knot(brush, fan, fan.seed() + i * 13) }
}

// Close threads with a toothed rim, which the guitarist's color edges.
fn satin(brush: Brush, rib: Rib, silk: Silk, length: F64) {
  teeth = if (rib.to - rib.from) * rib.fan.spread * rib.fan.outer > 7.5 { 2 } else { 1 }
  threads = teeth * 4
  rim = List.filled_by(threads + 1, i => {
    notch = F64((i % 4 - 2).abs()) * 0.055
    rib.point(mix(0.03, 0.97, F64(i) / F64(threads)), length * (1.0 - notch))
  })

  corners = ([rib.point(0, 0)] + rim + [rib.point(1, 0)]).map(point => point.svg())
  sheen = [silk.dark, silk.main, silk.main, silk.light]
  brush.shade("M{corners.join(" L")} Z", rib.point(0.5, 0), rib.point(0.5, 1.1), sheen)
  for i, end in rim {
    color = if i % 2 == 0 { "{silk.dark}88" } else { "{silk.light}66" }
    brush.line([rib.point(F64(i) / F64(threads), 0), end], color, 0.7)
  }

  brush.line(rim, silk.lock, 2)
}

// A straight thread, which goes slack once it's too late for a strum to lock it.
fn loose_loop(brush: Brush, rib: Rib, color: Str, slack: F64, now: Int) {
  sway = (F64(now) / 520.0 + F64(rib.seed)).sin() * 2.5
  (root, neck) = (rib.point(0.5, 0.02), rib.point(0.5, 0.5))
  heading = (neck - root).angle() + scatter(rib.seed) * 0.4 * slack
  reach = mix(45, 72.0 + 10.0 * scatter(rib.seed + 1), slack)
  droop = xy(sway, 7) * slack
  (left, right) = (polar(heading - 0.62 * slack, reach), polar(heading + 0.62 * slack, reach))
  path = "M{root.svg()} Q{(neck - right * 0.2).svg()} {neck.svg()}"
    + " C{(neck + right + droop).svg()} {(neck + left + droop).svg()} {neck.svg()}"
    + " Q{(neck - left * 0.2).svg()} {rib.point(0.5, 0.15).svg()}"
  brush.stroke(path, cloth, 4.2)
  brush.stroke(path, color, 2)
}

// Thread that has been pulled out keeps its crimp.
fn dangle(brush: Brush, rib: Rib, silk: Silk, unraveled: F64, now: Int) {
  for strand, color in [silk.main, silk.lock] {
    seed = rib.seed + strand * 5
    start = rib.point(0.5, 0.35 + 0.5 * F64(strand))
    length = (105.0 + 35.0 * scatter(seed)) * unraveled
    points = List.filled_by(30, i => {
      part = F64(i) / 29.0
      swing = (F64(now) / 430.0 + F64(seed)).sin() * 7.0 + 12.0 * scatter(seed + 2)
      start + xy((part * 17.0 + F64(seed)).sin() * 3.5 + swing * part, length * part)
    })

    brush.line(points, cloth, 3)
    brush.line(points, color, 1.4)
  }
}

fn knot(brush: Brush, fan: Fan, seed: Int) {
  place = fan.point(0.5 + 0.45 * scatter(seed), 0.6 + 0.3 * scatter(seed + 1))
  tangle = "M-6 -5 L5 4 L6 -3 L-5 6"
  brush.at(place, turn: F64(seed), () => {
    brush.stroke(tangle, cloth, 3.2)
    brush.stroke(tangle, gray, 1.5)
  })
}
