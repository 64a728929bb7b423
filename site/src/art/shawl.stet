// The black shawl, before anything is sewn on it. It hangs from a rod with its point down.
import ./brush { Brush }
import ./geometry { Point, mix, scatter, xy }

pub const gold = "#d9a94e"

const top = -204.0
const corner = xy(384.0, top)
const belly = xy(268.0, 92.0)
const tip = xy(0.0, 306.0)

pub fn paint(brush: Brush) {
  brush.at(xy(0, 14), scale: 1.01, () => brush.fill(outline(), "#3a120640"))
  for side in [-1.0, 1.0] { brush.at(xy(0, 0), facing: side, () => fringe(brush)) }
  folds = ["#0c0910", "#1d1722", "#0e0b12", "#141018", "#0e0b12", "#1d1722", "#0c0910"]
  brush.shade(outline(), xy(-corner.x, 0), xy(corner.x, 0), folds)
  for side in [-1.0, 1.0] {
    brush.at(xy(0, 0), facing: side, () => {
      border(brush)
      rod(brush)
    })
  }
}

fn outline() -> Text {
  "M{corner.svg()} Q{belly.svg()} {tip.svg()} Q{-belly.x} {belly.y} {-corner.x} {top} Z"
}

// A point on the right edge, from the corner to the tip.
fn edge(part: F64) -> Point {
  corner.toward(belly, part).toward(belly.toward(tip, part), part)
}

// The silk is knotted into a net, from which the tassels hang.
fn fringe(brush: Brush) {
  tassels = 46
  for i in 0..tassels {
    (from, to) = (edge(F64(i) / F64(tassels)), edge(F64(i + 1) / F64(tassels)))
    knot = from.toward(to, 0.5) + xy(mix(9, 1, F64(i) / F64(tassels)), 15)
    brush.line([from, knot, to], "#120d14", 1.4)
    brush.dot(knot, 2.2, "#120d14")
    for strand in -2..=2 {
      end = knot + xy(F64(strand) * 1.7, 42.0 + 5.0 * scatter(i * 5 + strand))
      brush.line([knot, end], "#120d14d0", 0.9)
    }
  }
}

// A gold vine runs around the hem.
fn border(brush: Brush) {
  side = List.filled_by(41, i => edge(F64(i) / 40.0) * 0.945)
  along_top = List.filled_by(23, i => xy(side[0].x * F64(i) / 23.0, side[0].y))
  vine = along_top + side
  brush.faded(0.7, () => {
    brush.line(vine, gold, 1)
    for i in 1..vine.size {
      lean = if i % 2 == 0 { 0.7 } else { -0.7 }
      turn = (vine[i] - vine[i - 1]).angle() + lean
      brush.at(vine[i - 1], turn: turn, () => brush.oval(xy(0, -5), 1.9, 4.6, gold))
    }
  })
}

fn rod(brush: Brush) {
  end = xy(corner.x + 16.0, top - 3.0)
  brush.line([xy(300, top), xy(330, top - 900.0)], "#3a1c0e", 2)
  brush.line([xy(0, end.y), end], "#4a2410", 9)
  brush.line([xy(-5, end.y - 2.0), end + xy(0, -2)], "#a86a34", 2)
  brush.dot(end, 8, gold)
}
