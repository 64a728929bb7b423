// Where things stand on the stage. The origin is at the middle of the hoop.
import ../rules/show { Player }
import ./geometry { Point, xy }

pub const text_size = 19.0

// In CSS pixels. The tallies and the meter grow to this on a small screen, as far as they have
// room.
const legible_type = 11.5

pub data Layout {
  width: F64,
  top: F64,
  bottom: F64,
  feet: Point,
  // The audience sits in two pairs, at these distances from the middle.
  inner_seat: Point,
  outer_seat: Point,
  tally: Point,
  largest_type: F64,
  text_scale: F64 = 1.0,
}

// A wide screen has the artists on either side of the shawl, and a tall one has them below it.
const wide = Layout {
  width: 1240.0,
  top: -236.0,
  bottom: 392.0,
  feet: xy(450.0, 358.0),
  inner_seat: xy(182.0, 312.0),
  outer_seat: xy(258.0, 318.0),
  tally: xy(190.0, 354.0),
  largest_type: 40.0,
}

const tall = Layout {
  width: 840.0,
  top: -250.0,
  bottom: 800.0,
  feet: xy(235.0, 765.0),
  inner_seat: xy(31.0, 708.0),
  outer_seat: xy(92.0, 716.0),
  tally: xy(190.0, 212.0),
  largest_type: 29.0,
  text_scale: 1.3,
}

// Each artist stays on the same side as their player's keys.
pub fn side_of(player: Player) -> F64 {
  if player == :lola { -1.0 } else { 1.0 }
}

// A layout fitted to a canvas, which may show more of the room than the layout needs.
pub data Camera { layout: Layout, scale: F64, origin: Point, size: Point }

pub fn Camera.fit(size: Point) -> Camera {
  layout = if wide.scale_in(size) >= tall.scale_in(size) { wide } else { tall }
  scale = layout.scale_in(size)
  middle = xy(0.0, (layout.top + layout.bottom) / 2.0)
  Camera { layout, scale, origin: size / 2.0 - middle * scale, size }
}

fn Layout.scale_in(self, size: Point) -> F64 { min(size.x / @width, size.y / (@bottom - @top)) }

// The size of a tally's type, on a canvas with this many pixels to a CSS pixel.
pub fn Camera.type_size(self, density: F64) -> F64 {
  (legible_type * density / @scale).clamp(text_size * @layout.text_scale, @layout.largest_type)
}

pub fn Camera.top_left(self) -> Point { @origin / -@scale }

pub fn Camera.bottom_right(self) -> Point { (@size - @origin) / @scale }
