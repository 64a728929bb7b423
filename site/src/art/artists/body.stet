// The parts of a body that both roles share. Every figure is drawn facing right.
import ../../rules/show { Player }
import ../brush { Brush }
import ../geometry { Point, polar, xy }
import ../silk { ivory }
import ./face { Mood, Skin, skin_of }

pub const red = "#d01c38"
pub const deep_red = "#850e26"
pub const twill = "#261c2a"
const saffron = "#f5a623"
const linen_shadow = "#cdbb9f"

// A limb that tapers from one joint to the next.
pub fn limb(brush: Brush, from: Point, to: Point, thick: F64, thin: F64, color: Str) {
  length = (to - from).length()
  swell = max(thick, thin) * 1.12
  shape =
    "M{-thick} 0 Q{-swell} {length * -0.35} {-thin} {-length} a{thin} {thin} 0 0 1 {thin * 2.0} 0"
      + " Q{swell} {length * -0.35} {thick} 0 a{thick} {thick} 0 0 1 {thick * -2.0} 0"
  brush.at(from, turn: (to - from).angle(), () => brush.fill(shape, color))
}

// The torso, the shoulders and the head are measured from the waist. `side` is 1 for the front.
pub fn shoulder(player: Player, side: F64) -> Point {
  xy(side * (if player == :lola { 30.0 } else { 36.0 }), -87)
}

pub fn torso(brush: Brush, player: Player, shows_back: Bool = false) {
  skin = skin_of(player)
  neck = "M-7 -126 C-6 -102 -12 -100 -31 -94 L-24 -40 H24 L31 -94 C14 -100 10 -102 11 -126 Z"
  brush.shade(neck, xy(0, -114), xy(0, -94), [skin.shadow, skin.light])
  if player == :lola { bodice(brush, shows_back) } else { waistcoat(brush, shows_back) }
}

pub fn head(
  brush: Brush,
  player: Player,
  mood: Mood,
  now: Int,
  facing: F64 = 1.0,
  has_hat: Bool = true,
) {
  is_blinking = (now + Int(player) * 1700) % 4100 > 3990 and mood != :sly
  brush.at(xy(2, -114), scale: 1.12, turn: mood.tilt, facing: facing, () => {
    brush.at(
      xy(1, -22),
      () => face.paint(brush, player, mood, is_blinking, has_hat and player == :mateo),
    )
  })
}

fn bodice(brush: Brush, shows_back: Bool) {
  neckline = if shows_back {
    "M-22 -98 C-18 -30 18 -30 22 -98"
  } else {
    "M-22 -98 C-14 -66 22 -64 23 -98"
  }

  shape = "{neckline} L33 -92 C30 -76 40 -62 31 -48 Q20 -28 19 4 H-19 C-18 -30 -33 -55 -33 -92 Z"
  brush.shade(shape, xy(-34, 0), xy(14, 0), [deep_red, red])
  polka_dots(brush, shape, -100, 0)
  brush.stroke(neckline, ivory, 3)
  bones = if shows_back { "M1 -92 Q-2 -74 0 -56" } else { "M-12 -94 L-2 -91 M8 -91 L17 -94" }
  brush.stroke(bones, skin_of(:lola).shadow, 1.1)
}

pub fn polka_dots(brush: Brush, shape: Str, top: Int, bottom: Int) {
  brush.inside(shape, () => {
    for y in top..=bottom by 16 {
      stagger = (y - top) % 32 * 11 / 16
      for x in -66..=66 by 22 { brush.dot(xy(F64(x + stagger), F64(y)), 3.6, "#f8ecd4e0") }
    }
  })
}

fn waistcoat(brush: Brush, shows_back: Bool) {
  brush.fill("M-9 -106 L-38 -95 L-25 0 H25 L38 -95 L13 -106 L4 -92 Z", ivory)
  brush.shade("M-26 -18 H27 L27 8 H-27 Z", xy(-26, 0), xy(20, 0), ["#b5650f", saffron])
  brush.stroke("M-25 -5 L26 -9 M-25 3 L26 -1", "#9a4a0c", 0.9)
  opening = if shows_back { "Q2 -98 16 -105" } else { "Q-8 -66 7 -50 Q18 -70 18 -104" }
  shape =
    "M-14 -105 {opening} L32 -99 Q30 -76 35 -64 L28 -10 L7 -19 L-28 -12 L-35 -64 Q-28 -78 -31 -99 Z"
  brush.shade(shape, xy(-34, 0), xy(30, 0), ["#2a0f1e", "#62203a"])
  brush.stroke(shape, "#d9a94e", 1.1)
  if shows_back { return }
  for y in [-44.0, -35.0, -26.0] { brush.dot(xy(7, y), 2, "#ffd36b") }
  brush.fill(
    "M-8 -108 Q3 -101 12 -108 L13 -102 L7 -96 L13 -74 L5 -82 L-2 -72 L2 -96 L-9 -102 Z",
    saffron,
  )
}

// `hand` is the angle at which the fingers point.
pub data Arm { shoulder: Point, elbow: Point, wrist: Point, hand: F64 }

pub fn arm(brush: Brush, player: Player, joints: Arm) {
  Arm { shoulder: top, elbow, wrist, hand: turn } = joints
  skin = skin_of(player)
  if player == :lola {
    limb(brush, elbow, wrist, 7, 4.2, skin.light)
    limb(brush, top, elbow, 9.5, 7.5, red)
    brush.at(elbow, turn: (elbow - top).angle(), () => cuff(brush))
    limb(brush, elbow.toward(wrist, 0.2), wrist, 6.6, 4.2, skin.light)
  } else {
    for (color, edge) in [(linen_shadow, 1.2), (ivory, 0.0)] {
      limb(brush, top, elbow, 10.5 + edge, 9.0 + edge, color)
      limb(brush, elbow, wrist, 9.0 + edge, 5.2 + edge, color)
    }
  }

  brush.at(wrist, turn: turn, () => hand(brush, skin))
}

fn cuff(brush: Brush) {
  hem = "M-16 -4 q3 -8 8 -3 q4 -8 8 -2 q4 -6 8 2 q5 -5 8 3"
  brush.fill("{hem} L8 15 H-8 Z", red)
  brush.stroke(hem, ivory, 2)
}

pub fn hand(brush: Brush, skin: Skin) {
  fingers = "M-4 -12 Q-9 -19 -9 -25 M-1.5 -13 Q-4 -22 -2 -29 M1.5 -13 Q2 -23 5 -29"
    + " M4 -12 Q7 -19 11 -23 M4 -4 Q10 -7 12 -12"
  brush.stroke(fingers, skin.shadow, 4.4)
  brush.stroke(fingers, skin.light, 3.2)
  brush.oval(xy(0, -7), 6.2, 9, skin.light)
}

// A positive `pitch` points the toe down.
pub data Leg { hip: Point, knee: Point, ankle: Point, pitch: F64 = 0.0 }

pub fn leg(brush: Brush, player: Player, joints: Leg, is_near: Bool) {
  Leg { hip, knee, ankle, pitch } = joints
  skin = skin_of(player)
  if player == :lola {
    limb(brush, knee, ankle, 12, 5.5, if is_near { skin.light } else { skin.shadow })
  }

  brush.at(ankle, turn: pitch, () => shoe(brush, player))
  if player == :mateo {
    cloth = if is_near { twill } else { "#150f19" }
    limb(brush, hip, knee, 19, 12.5, cloth)
    limb(brush, knee, ankle + xy(0, -6), 12.5, 9.5, cloth)
  }
}

// From the ankle down to the floor.
pub const shoe_height = 26.0

fn shoe(brush: Brush, player: Player) {
  leather = if player == :lola { "#b3122e" } else { "#3a160e" }
  brush.fill(
    "M-6 -2 H6 Q10 10 22 17 L8 20 L-7 8 Z",
    if player == :lola { skin_of(player).light } else { leather },
  )
  brush.fill("M-9 12 H2 L0 26 H-8 Z", "#1c1016")
  brush.fill("M-7 1 Q2 12 12 15 L19 14 Q33 19 33 26 H13 Q5 16 -9 15 Q-11 7 -7 1 Z", leather)
  brush.stroke("M0 10 L8 4", leather, 2.4)
  brush.stroke("M20 18 L27 21", "#ffffff70", 1.4)
}

// A flounce of Lola's skirt, whose folds are tossed by `flutter`.
pub fn ruffle(brush: Brush, from: Point, to: Point, flutter: F64, now: Int) {
  folds = ((to - from).length() / 13.5).to_int_clamped(2, 20)
  for layer in 0..2 {
    for i in layer..=folds by 2 {
      side = F64(i) / F64(folds) * 2.0 - 1.0
      top = from.toward(to, F64(i) / F64(folds)) + xy(0, 12.0 * (1.0 - side * side))
      toss = (F64(now) / 70.0 + F64(i) * 1.3 + from.y).sin() * flutter * 0.14
      brush.at(
        top,
        turn: toss - side * (0.5 + 0.25 * flutter) - 0.08,
        () => fold(brush, layer == 1),
      )
    }
  }
}

fn fold(brush: Brush, is_outer: Bool) {
  hem = if is_outer { "M-15 42 Q0 56 15 42" } else { "M-19 40 Q0 48 19 40" }
  colors = if is_outer { ["#a81230", "#ee3049"] } else { ["#6e0a20", "#b01430"] }
  brush.shade("{hem} Q11 16 10 -3 H-10 Q-11 16 -15 42 Z", xy(0, 0), xy(0, 40), colors)
  brush.stroke(hem, ivory, 2.6)
}
