// The carnation that's thrown for a flourish. It leaves the nearest seat with its stem down, and
// stays below the shawl and the dancer's face, so that it passes over no face or sewn flower.
import ../audience
import ../rules/show { Show }
import ./brush { Brush }
import ./geometry { mix, polar, scatter, xy }
import ./layout { Layout, side_of }
import ./silk { Silk, ink }

const flying_time = 750

pub fn paint(brush: Brush, layout: Layout, show: Show, now: Int) {
  thrown_at = audience.throws_at(show.dance) else return
  if now < thrown_at { return }
  flown = min(F64(now - thrown_at) / F64(flying_time), 1.0)
  (hand, floor) = (layout.outer_seat + xy(80, -112), layout.feet + xy(-72, 12))
  place = hand.toward(floor, flown) - xy(0, 340.0 * flown * (1.0 - flown))
  brush.at(xy(0, 0), facing: side_of(show.dancer()), () => {
    brush.faded(flown * flown, () => brush.oval(xy(place.x, floor.y + 9.0), 38, 5, "#1a080660"))
    brush.at(place, turn: mix(0.3, 1.5, flown * flown), () => flower(brush))
  })
}

// It stands upright, and the origin is where it balances.
fn flower(brush: Brush) {
  stem = "M0 -4 Q3 18 -1 40 M1 22 Q8 18 10 8 M1 30 Q-7 26 -9 17"
  brush.stroke(stem, ink, 5)
  brush.stroke(stem, "#5fb583", 2.8)
  silk = Silk.crimson
  frill(brush, 26, ink)
  frill(brush, 24.5, silk.light)
  frill(brush, 22, silk.main)
  frill(brush, 17, silk.dark)
  frill(brush, 15, silk.light)
  frill(brush, 12.5, silk.main)
  brush.fill("M-6 -13 L-2 -9 L0 -14 L2 -9 L6 -13 Q6 0 0 4 Q-6 0 -6 -13 Z", "#3f9068")
}

// A row of toothed petals, which fans out from the calyx.
fn frill(brush: Brush, radius: F64, color: Str) {
  teeth = List.filled_by(17, i => {
    reach = radius * (if i % 2 == 0 { 0.82 } else { 1.0 + 0.06 * scatter(i) })
    (xy(0, -9) + polar(F64(i - 8) * 0.125, reach)).svg()
  })

  brush.fill("M0 -4 L{teeth.join(" L")} Z", color)
}
