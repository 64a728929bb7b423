// The applause meter: a brass-rimmed plate on the shawl's rod, just above the phrase's first bead.
import ../audience { warmth }
import ./brush { Brush, box }
import ./geometry { xy }
import ./shawl { gold }
import ./silk { ink, ivory }

const center = xy(0.0, -212.0)

// There's no more room than this between the top of the stage and a bead at its largest.
const tallest = 46.0

pub fn paint(brush: Brush, type_size: F64, applause: Int) {
  size = max(type_size, 25.0)
  half = xy(size * 3.4, min(size + 14.0, tallest) / 2.0 - 1.5)
  plate = "M{12.0 - half.x} {-half.y} H{half.x - 12.0} q0 10 12 10 V{half.y - 10.0} q-12 0 -12 10"
    + " H{12.0 - half.x} q0 -10 -12 -10 V{10.0 - half.y} q12 0 12 -10 Z"
  brush.at(center, () => {
    brush.fill(plate, ink)
    brush.inside(plate, () => {
      level = box(-half.x, -half.y, half.x * 2.0 * warmth(applause), half.y * 2.0)
      brush.shade(level, xy(0, -half.y), xy(0, half.y), ["#c01834", "#6e0a20"])
    })

    brush.stroke(plate, gold, 3)
    brush.write("Applause {applause}", xy(0, 0), size, ivory)
  })
}
