// The guitarist, on a rush chair with one leg crossed. The origin is on the floor.
import ../../rules/show { Player }
import ../brush { Brush, box }
import ../geometry { Point, mix, progress, xy }
import ./body { Arm, Leg, deep_red, red, shoe_height }
import ./face { Mood, skin_of }

// `stroke` is 1 after a downstroke and -1 after an upstroke. `chord` moves the hand on the neck.
pub data Pose { mood: Mood, strum_age: Int, stroke: F64, chord: Int }

const waist = xy(-22.0, -168.0)
const sound_hole = xy(24.0, -36.0)
const neck_slope = -0.46

pub fn paint(brush: Brush, player: Player, pose: Pose, now: Int) {
  brush.oval(xy(8, 0), 105, 11, "#1a080650")
  chair(brush)
  ring = 1.0 - progress(pose.strum_age, 320)
  legs(brush, player, ring, now)
  lean = 0.03 + 0.025 * ring + 0.012 * (F64(now) / 700.0).sin()
  brush.at(waist, turn: lean, () => {
    fretting = fretting_arm(player, pose.chord)
    body.arm(brush, player, fretting)
    body.torso(brush, player)
    body.head(brush, player, pose.mood, now)
    brush.at(sound_hole, turn: neck_slope, () => guitar(brush, ring, now))
    brush.at(fretting.wrist, turn: fretting.hand, () => body.hand(brush, skin_of(player)))
    body.arm(brush, player, strumming_arm(player, pose))
  })
}

fn on_guitar(point: Point) -> Point { sound_hole + point.turned(neck_slope) }

fn fretting_arm(player: Player, chord: Int) -> Arm {
  wrist = on_guitar(xy(104.0 + 9.0 * F64(chord), 21))
  Arm { shoulder: body.shoulder(player, 1), elbow: xy(72, -36), wrist, hand: -0.55 }
}

fn strumming_arm(player: Player, pose: Pose) -> Arm {
  sweep = pose.stroke * mix(-0.3, 1, progress(pose.strum_age, 60))
    * (1.0 - progress(pose.strum_age - 110, 240))
  wrist = xy(-12.0 + 3.0 * sweep, -32.0 + 15.0 * sweep)
  Arm { shoulder: body.shoulder(player, -1), elbow: xy(-70, -44), wrist, hand: 1.75 + 0.6 * sweep }
}

fn chair(brush: Brush) {
  frame = "M-74 -2 L-66 -140 L-80 -280 M26 -2 L22 -136 M-70 -48 H24 M-68 -88 H23"
  brush.stroke("M-46 -12 L-42 -140 L-50 -276 M-78 -256 H-50 M-75 -222 H-48", "#4a1a12", 7)
  brush.stroke(frame, "#3a120c", 9)
  brush.stroke(frame, "#8f2f1e", 6)
  brush.dot(xy(-81, -285), 6.5, "#d9a94e")
  brush.stroke("M-68 -134 H26", "#c99a52", 13)
}

fn legs(brush: Brush, player: Player, tap: F64, now: Int) {
  body.leg(
    brush,
    player,
    Leg { hip: xy(-14, -156), knee: xy(62, -138), ankle: xy(52, -shoe_height) },
    false,
  )
  crossed = Leg {
    hip: xy(-30, -156),
    knee: xy(66, -160),
    ankle: xy(100, -62),
    pitch: 0.2 + 0.25 * tap,
  }

  body.leg(brush, player, crossed, true)
  if player == :mateo { return }

  body.ruffle(brush, xy(-40, -84), xy(76, -106), tap * 0.2, now)
  body.ruffle(brush, xy(-40, -122), xy(74, -138), tap * 0.2, now)
  lap =
    "M-42 -172 C-10 -180 50 -186 72 -170 Q86 -158 84 -134 Q20 -104 -48 -116 Q-62 -146 -42 -172 Z"
  brush.shade(lap, xy(-50, 0), xy(40, 0), [deep_red, red])
  body.polka_dots(brush, lap, -180, -110)
}

// It lies along the x axis, with its sound hole at the origin.
fn guitar(brush: Brush, ring: F64, now: Int) {
  top = "M38 0 C38 -44 4 -42 -10 -33 C-22 -26 -30 -46 -56 -47 C-104 -47 -104 47 -56 47"
    + " C-30 46 -22 26 -10 33 C4 42 38 44 38 0 Z"
  brush.at(xy(-5, 5), () => brush.fill(top, "#5a2a12"))
  brush.shade(top, xy(-70, 45), xy(10, -40), ["#d98a34", "#f7cd7a"])
  brush.stroke(top, "#4a2010", 2)
  for (radius, color) in [
    (19.0, "#7a2a18"), (16.5, "#e8c070"), (15.0, "#2f6a50"), (13.0, "#1c0c08"),
  ] {
    brush.dot(xy(0, 0), radius, color)
  }

  brush.fill(box(-58, -20, 9, 40), "#3a1a0e")
  brush.fill("M13 -8 L152 -6.5 V6.5 L13 8 Z", "#24130e")
  for fret in 0..12 {
    brush.fill(box(20.0 + F64(fret) * (8.0 + F64(fret) * 0.3), -7, 0.9, 14), "#b79a6a")
  }

  brush.stroke("M160 -13 V13 M169 -13 V13 M178 -13 V13", "#f3e2bd", 4)
  brush.fill("M151 -7 L184 -10 L189 0 L184 10 L151 7 Z", "#6a3216")
  for string in 0..6 {
    y = F64(string) * 2.2 - 5.5
    shiver = (F64(now) / 9.0 + F64(string) * 2.0).sin() * 4.0 * ring
    brush.stroke("M-54 {y * 1.3} Q10 {y + shiver} 152 {y * 0.9}", "#fff3d8c0", 0.6)
  }

  brush.glow(xy(0, 0), 60, "#fff0b8", 0.5 * ring)
}
