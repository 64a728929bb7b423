// "Once more", glazed on tiles like those along the wall. It hangs beside the hoop, on the
// guitarist's side, between a finished flower and the head of the guitar.
import ../rules/show { Show }
import ./brush { Brush, box }
import ./geometry { xy }
import ./layout { side_of }
import ./room
import ./shawl { gold }
import ./silk { ivory }

const half = xy(88.0, 52.0)
const lettering = "#14384a"

// It doesn't fade, since it may be up for only a moment.
pub fn paint(brush: Brush, show: Show, now: Int) {
  if not show.dance.has_one_more(now) { return }
  brush.at(xy(side_of(show.guitarist()) * 287.0, 11), () => {
    brush.line([xy(-46, -half.y), xy(0, -half.y - 15.0), xy(46, -half.y)], gold, 2)
    brush.dot(xy(0, -half.y - 15.0), 3.5, gold)
    plaque(brush)
    brush.write("Once", xy(0, -15), 60, lettering)
    brush.write("more", xy(0, 24), 60, lettering)
  })
}

fn plaque(brush: Brush) {
  rim = box(-half.x, -half.y, half.x * 2.0, half.y * 2.0)
  brush.at(xy(0, 5), () => brush.stroke(rim, "#1a080660", 9))
  brush.shade(rim, xy(0, -half.y), xy(0, half.y), [ivory, ivory, "#ecd3a2"])
  brush.stroke(
    "M-29 {-half.y} V{half.y} M29 {-half.y} V{half.y} M{-half.x} 0 H{half.x}",
    "#b9996670",
    1,
  )
  brush.stroke(rim, "#2f6a70", 9)
  brush.dashed(0, 8, () => brush.stroke(rim, "#e9b356", 3.4))
  for x in [-1.0, 1.0] {
    for y in [-1.0, 1.0] {
      brush.at(xy(x * (half.x - 4.0), y * (half.y - 4.0)), scale: 0.42, () => room.tile(brush))
    }
  }
}
