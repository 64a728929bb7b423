// One of the audience, on a rush chair and turned a little to the right. The origin is on the
// floor.
import ../brush { Brush }
import ../geometry { Point, mix, xy }
import ../shawl { gold }
import ../silk { ivory }
import ./body { limb, red }
import ./face { Mood, Skin }

// From left to right. The white hair is nearest to the shawl, where it shows.
pub table Guest | side: F64 | is_inner: Bool | has_skirt: Bool | cloth: Str | fold: Str
    | hair: Str {
  niece       | -1.0 | false | true  | "#1f9a94" | "#0e5558" | "#24130e"
  uncle       | -1.0 | true  | false | "#6b6a35" | "#3c3b1e" | "#ddd6cc"
  grandmother | 1.0  | true  | true  | "#7d46a0" | "#45235e" | "#cfcad2"
  student     | 1.0  | false | false | "#3563a8" | "#1c3563" | "#6a3216"
}

table skin_of(guest: Guest) -> Skin {
  :uncle       => Skin { light: "#d9a074", shadow: "#ad724c" }
  :niece       => Skin { light: "#b57a50", shadow: "#8a5432" }
  :grandmother => Skin { light: "#e8b896", shadow: "#c08a68" }
  :student     => Skin { light: "#eab68c", shadow: "#c48660" }
}

// The first four go from 0 to 1. A pose is the same in every frame until somebody moves.
pub data Pose {
  lean: F64,
  slump: F64,
  clapping: F64,
  throwing: F64 = 0.0,
  clapping_for: Int = 0,
  blinking: Guest? = none,
}

fn Pose.mood(self) -> Mood {
  if @slump > 0.4 { return :glum }
  if @clapping > 0.5 {
    return if @lean > 0.75 { :laughing } else { :beaming }
  }

  if @lean > 0.55 { :rapt } else { :poised }
}

pub fn paint(brush: Brush, guest: Guest, pose: Pose) {
  chair(brush)
  if guest.has_skirt { skirt(brush, guest) } else { trousers(brush, guest) }

  // No two of them clap at the same pace.
  parted = (F64(pose.clapping_for) / (66.0 + 6.0 * F64(Int(guest)))).sin().abs()
  turn = 0.4 * pose.lean - 0.12 * pose.slump
  brush.at(xy(-4, -140.0 + 24.0 * pose.slump), turn: turn, () => {
    torso(brush, guest)
    for side in [1.0, -1.0] { arm(brush, guest, pose, side, parted) }
    neck = xy(3.0 + 5.0 * pose.lean + 9.0 * pose.slump, -110.0 + 15.0 * pose.slump)
    brush.at(neck, scale: 1.25, turn: pose.mood().tilt - 0.5 * turn, () => {
      brush.at(xy(1, -22), () => head(brush, guest, pose.mood(), pose.blinking == guest))
    })
  })
}

fn chair(brush: Brush) {
  brush.oval(xy(8, -2), 66, 10, "#1a080650")
  frame =
    "M-52 -4 L-48 -120 L-56 -252 M36 -12 V-120 L34 -248 M-50 -44 H36 M-54 -232 H34 M-52 -196 H34"
  brush.stroke(frame, "#3a120c", 9)
  brush.stroke(frame, "#8f2f1e", 6)
  brush.stroke("M-57 -257 h0.1 M34 -253 h0.1", gold, 13)
  brush.stroke("M-50 -116 H40", "#c99a52", 13)
}

fn skirt(brush: Brush, guest: Guest) {
  brush.fill("M2 -30 H16 Q20 -14 34 -8 V0 H2 Z M28 -32 H42 Q46 -16 60 -10 V-3 H28 Z", "#1c1016")
  hem = "M-36 -30 q9 13 20 5 q10 11 21 2 q11 9 21 -1 q12 7 20 -3 q12 3 17 -9"
  shape = "{hem} L56 -108 Q54 -132 22 -144 H-30 Q-48 -120 -34 -96 Z"
  brush.shade(shape, xy(-44, 0), xy(30, 0), [guest.fold, guest.cloth])
  if guest == :niece { body.polka_dots(brush, shape, -136, -30) }
  brush.stroke(
    "M-8 -102 Q-14 -66 -16 -28 M20 -104 Q26 -66 26 -26 M-26 -112 Q10 -96 52 -112",
    "{guest.fold}b0",
    2.4,
  )
  brush.stroke(hem, ivory, 3.4)
}

fn trousers(brush: Brush, guest: Guest) {
  for (x, cloth) in [(32.0, "#1d1622"), (0.0, "#33283a")] {
    brush.at(xy(x, 0), () => {
      brush.fill("M-6 -22 H12 Q16 -12 30 -8 Q34 0 26 0 H-6 Z", "#3a160e")
      limb(brush, xy(-16, -132), xy(12, -110), 21, 16, cloth)
      limb(brush, xy(12, -110), xy(3, -28), 16, 11, cloth)
    })
  }

  brush.stroke("M14 -104 L5 -26", "{guest.fold}90", 1.6)
}

// This and the arms are measured from the waist.
fn torso(brush: Brush, guest: Guest) {
  skin = skin_of(guest)
  brush.shade("M-7 -122 L-12 -70 H18 L12 -122 Z", xy(0, -110), xy(0, -90), [
    skin.shadow,
    skin.light,
  ])
  waist = if guest.has_skirt { 24 } else { 32 }
  shape = "M-12 -99 Q3 -72 17 -99 L36 -90 Q40 -50 {waist} 4 Q0 18 {-waist} 4 Q-38 -50 -34 -90 Z"
  brush.shade(shape, xy(-38, 0), xy(18, 0), [guest.fold, guest.cloth])
  match guest {
    :uncle | :student => {
      brush.fill("M-10 -102 L3 -92 L15 -102 L17 -84 L6 -36 L-10 -84 Z", ivory)
      brush.stroke("M-13 -98 L-19 -76 L6 -34 L24 -76 L18 -98 M6 -34 V8", guest.fold, 2.6)
      brush.fill(
        "M-1 -93 H8 L6 -85 L10 -60 L5 -50 L-1 -60 L1 -85 Z",
        if guest == :uncle { red } else { gold },
      )
      brush.stroke("M12 -24 h0.1 M12 -9 h0.1", gold, 4.5)
    }
    :niece => {
      body.polka_dots(brush, shape, -84, -4)
      brush.stroke("M-12 -99 Q3 -72 17 -99", ivory, 3)
      brush.stroke("M-23 0 Q0 9 23 0", red, 8)
    }
    :grandmother => {
      hem = "M-37 -76 Q-18 -46 5 -34 Q24 -48 39 -76"
      brush.dashed(1, 4, () => brush.at(xy(0, 7), () => brush.stroke(hem, "#e9c48c", 3)))
      brush.fill("{hem} L36 -92 L16 -102 Q3 -66 -12 -102 L-34 -92 Z", ivory)
      brush.stroke("M-20 -78 h0.1 M-8 -58 h0.1 M16 -58 h0.1 M25 -80 h0.1", red, 6)
      brush.dot(xy(3, -78), 4.5, gold)
    }
  }
}

// Their hands lie in their laps, and clasp as they lean in. `parted` swings from 0 to 1 as they
// clap. A throw flings out the arm that's nearer to the dancer.
fn arm(brush: Brush, guest: Guest, pose: Pose, side: F64, parted: F64) {
  skin = skin_of(guest)
  lift = max(pose.lean * pose.lean, pose.clapping)
  shoulder = xy(1.0 + side * 33.0, -81.0 + 6.0 * pose.slump)
  thrown = if side > 0.0 { pose.throwing } else { 0.0 }
  bent = xy(side * 44.0, -32).toward(xy(side * 46.0, -24), pose.slump) + xy(8, 0) * lift
  elbow = bent.toward(xy(74, -70), thrown)
  raised = xy(20.0 + side * (7.0 + 17.0 * parted * pose.clapping), -46.0 - 16.0 * pose.clapping)
  held = xy(14.0 + side * 22.0, 4).toward(raised, lift).toward(xy(side * 52.0, 24), pose.slump)
  wrist = held.toward(xy(110, -92), thrown)
  pointing = mix(mix(mix(3.0 + side * 0.5, 0.35 - side * 0.3, lift), 3.1, pose.slump), 0.9, thrown)
  sleeve = if side < 0.0 { guest.cloth } else { guest.fold }
  for (color, edge) in [(guest.fold, 1.4), (sleeve, 0.0)] {
    limb(brush, shoulder, elbow, 10.0 + edge, 8.5 + edge, color)
    limb(brush, elbow, wrist, 8.5 + edge, 6.0 + edge, color)
  }

  brush.dot(wrist, 7, ivory)
  brush.at(wrist, turn: pointing, facing: -side, () => body.hand(brush, skin))
}

fn head(brush: Brush, guest: Guest, mood: Mood, is_blinking: Bool) {
  skin = skin_of(guest)
  brush.fill(back_hair(guest), guest.hair)
  face.complexion(brush, skin)
  face.features(brush, skin, guest.has_skirt, mood, is_blinking)
  brush.fill(front_hair(guest), guest.hair)
  brush.oval(xy(-19, 4), 3.6, 6, skin.shadow)
  match guest {
    :uncle => {
      brush.fill("M-3 20 Q2 9 10 12 Q18 9 22 19 Q14 18 10 15.5 Q5 19 -3 20 Z", guest.hair)
      cap = "M-27 -12 C-34 -42 12 -44 28 -24 L38 -15 Q14 -24 -27 -12 Z"
      brush.shade(cap, xy(0, -38), xy(0, -12), ["#8a7358", "#4e3e2e"])
      brush.stroke("M-25 -15 Q6 -27 28 -23", "#33271c", 1.4)
    }
    :niece => {
      brush.stroke("M4 -30 Q-16 -28 -25 -6 M-27 12 Q-32 28 -26 40", "#5c3a2c", 1.3)
      brush.stroke("M-19 10 a5 6 0 1 0 0.1 0", gold, 2)
      brush.dashed(0, 5, () => brush.stroke("M-22 -23 a5 5 0 1 0 0.1 0", red, 8))
      brush.dot(xy(-22, -18), 4, "#ff6b74")
    }
    :grandmother => {
      brush.stroke("M8 -29 Q-10 -28 -20 -10 M-4 -34 Q-14 -46 -24 -34", "#948ea0", 1.2)
      brush.stroke(
        "M-2.5 -11 a8.5 8.5 0 1 0 0.1 0 M18 -10 a6 8 0 1 0 0.1 0 M6 -4 H12 M-11 -4 L-19 -1",
        "#8a5a14",
        1.4,
      )
      brush.dot(xy(-19, 12), 2.8, ivory)
    }
    :student => brush.stroke("M16 -31 Q2 -36 -6 -27 M-8 -32 Q-18 -28 -20 -18", "#a35a2a", 1.6)
  }
}

table back_hair(guest: Guest) -> Str {
  :uncle       => "M-14 -24 C-32 -22 -30 10 -18 14 Z"
  :niece       => "M22 -20 C10 -46 -34 -42 -32 -6 C-32 14 -42 26 -34 44 Q-16 54 -8 36 L24 30 Q32 6 22 -20 Z"
  :grandmother => "M20 -20 C8 -42 -34 -40 -28 -2 L-18 14 Z M-15 -50 a13 13 0 1 0 0.1 0 Z"
  :student     => "M20 -20 C8 -42 -34 -40 -28 -2 L-17 16 Z"
}

table front_hair(guest: Guest) -> Str {
  :uncle       => "M-12 -20 L-14 4 L-24 0 L-24 -16 Z"
  :niece       => "M15 -26 C6 -14 -10 -18 -16 2 L-26 6 C-34 -42 24 -46 27 -8 Q23 -22 15 -26 Z"
  :grandmother => "M9 -26 Q0 -17 -10 -16 L-17 0 L-25 2 C-32 -42 22 -44 25 -12 Q20 -22 9 -26 Z"
  :student     => "M27 -15 Q18 -16 14 -22 Q6 -14 -2 -20 Q-8 -14 -13 -14 L-15 2 L-25 0 C-34 -30 -18 -38 -10 -37 Q0 -46 10 -38 Q22 -42 24 -32 Q33 -26 27 -15 Z"
}
