// The speech bubbles and the tallies.
import ../banter { Remark }
import ../rules/show { Player, Show }
import ./brush { Brush }
import ./geometry { progress, xy }
import ./layout { Layout, side_of }
import ./silk { color_of, ink, ivory }

pub fn paint(brush: Brush, layout: Layout, show: Show, player: Player, now: Int) {
  side = side_of(player)
  if banter.tally(show, player) is some(tally) {
    place = xy(side * 190.0, 222.0 - 10.0 * progress(now - tally.at, 300))
    brush.faded(opacity(tally, now), () => {
      brush.at(
        place,
        scale: layout.text_scale,
        () => label(brush, tally.words, ink, color_of(player)),
      )
    })
  }

  if banter.quip(show, player) is some(quip) {
    height = if player == show.dancer() { 345.0 } else { 402.0 }
    reach = if player == show.dancer() { 150.0 } else { 20.0 }
    place = xy(side * (layout.feet.x - reach), layout.feet.y - height)
    brush.faded(opacity(quip, now), () => {
      brush.at(place, scale: layout.text_scale, () => {
        brush.at(xy(0, 0), facing: side, () => brush.fill(tail(player == show.dancer()), ivory))
        label(brush, quip.words, ivory, ink)
      })
    })
  }
}

// The dancer's bubble is beside her, where it can't hide her arm, and the guitarist's is overhead.
fn tail(is_dancer: Bool) -> Str {
  if is_dancer { "M0 -14 Q60 -18 100 -32 Q70 -8 30 4 Z" } else { "M-16 12 L6 36 L4 12 Z" }
}

fn opacity(remark: Remark, now: Int) -> F64 {
  age = now - remark.at
  progress(age, 120) - (if remark.stays { 0.0 } else { progress(age - 1100, 250) })
}

fn label(brush: Brush, words: Str, paper: Str, color: Str) {
  half = brush.width_of(words, 19) / 2.0
  brush.line([xy(-half, 0), xy(half, 0)], paper, 36)
  brush.write(words, xy(0, 1), 19, color)
}
