// The speech bubbles and the tallies.
import ../banter { Remark }
import ../rules/show { Player, Show }
import ./brush { Brush }
import ./geometry { Point, progress, xy }
import ./layout { Layout, side_of, text_size }
import ./silk { color_of, ink, ivory }

pub fn paint_tally(brush: Brush, layout: Layout, size: F64, show: Show, player: Player, now: Int) {
  tally = banter.tally(show, player) else return

  // A long one moves outward, to keep clear of the other and of the flower that rests between them.
  across = max(layout.tally.x, brush.width_of(tally.words, size) / 2.0 + size + 44.0)
  rise = 10.0 * progress(now - tally.at, 300)
  place = xy(side_of(player) * across, layout.tally.y + 10.0 - rise)
  brush.faded(
    opacity(tally, now),
    () => label(brush, tally.words, place, ink, color_of(player), size: size),
  )
}

pub fn paint_quip(brush: Brush, layout: Layout, show: Show, player: Player, now: Int) {
  side = side_of(player)
  quip = banter.quip(show, player) else return
  feet = xy(side * layout.feet.x, layout.feet.y)
  brush.faded(opacity(quip, now), () => {
    if player == show.dancer() {
      brush.at(
        feet - xy(side * 50.0, 372),
        scale: layout.text_scale,
        () => beside(brush, quip.words, -side),
      )
    } else {
      brush.at(
        feet - xy(0, 372),
        scale: layout.text_scale,
        () => overhead(brush, quip.words, -side),
      )
    }
  })
}

// The dancer's bubble is beside her, where it can't hide her face or her raised hand.
fn beside(brush: Brush, words: Str, facing: F64) {
  brush.at(xy(0, 0), facing: facing, () => brush.fill("M0 0 L44 8 L30 28 Z", ivory))
  label(brush, words, xy(facing * (38.0 + brush.width_of(words, text_size) / 2.0), 24), ivory, ink)
}

fn overhead(brush: Brush, words: Str, facing: F64) {
  brush.at(xy(0, 0), facing: facing, () => brush.fill("M8 0 L12 -24 L32 -24 Z", ivory))
  label(brush, words, xy(facing * 20.0, -34), ivory, ink)
}

fn opacity(remark: Remark, now: Int) -> F64 {
  age = now - remark.at
  progress(age, 120) - progress(age - remark.lasts, 250)
}

fn label(brush: Brush, words: Str, center: Point, paper: Str, color: Str, size: F64 = text_size) {
  half = xy(brush.width_of(words, size) / 2.0, 0)
  brush.line([center - half, center + half], paper, size + 17.0)
  brush.write(words, center + xy(0, 1), size, color)
}
