// The artists' heads, in three-quarter view and looking right. The audience has the same features.
import ../../rules/show { Player }
import ../brush { Brush }
import ../geometry { xy }
import ../silk { ink, ivory }

// `lids` is how far the eyes are open, and `brow` lifts one eyebrow. `mouth` parts the lips, and
// `tilt` drops the chin.
pub table Mood | lids: F64 | gaze: F64 | brow: F64 | smirk: F64 | mouth: F64 | tilt: F64 {
  poised       | 0.85      | 1.4       | 1.0       | 2.0        | 0.0        | -0.1
  intent       | 0.75      | 1.8       | -0.5      | 1.5        | 0.0        | 0.1
  beaming      | 0.9       | 1.4       | 1.5       | 3.0        | 4.5        | -0.12
  sly          | 0.5       | 2.6       | 5.0       | 5.0        | 0.0        | 0.17
  startled     | 1.35      | 0.8       | 4.5       | -1.0       | 7.0        | -0.08
  laughing     | 0.0       | 0.0       | 2.5       | 3.5        | 8.0        | -0.3
  rapt         | 1.15      | 2.2       | 3.5       | 3.0        | 3.0        | -0.14
  glum         | 0.42      | 0.0       | -1.5      | -4.0       | 0.0        | 0.4
}

pub data Skin { light: Str, shadow: Str }

pub table skin_of(player: Player) -> Skin {
  :lola  => Skin { light: "#e5ab80", shadow: "#bd7c58" }
  :mateo => Skin { light: "#cf9264", shadow: "#a16640" }
}

const hair = "#1c1016"
const shine = "#54394a"

const outline =
  "M-21 -12 C-21 -36 22 -38 24 -12 C25 -6 24 -2 25 4 C24 16 17 29 9 31" + " C-2 31 -15 22 -19 8 Z"

pub fn paint(brush: Brush, player: Player, mood: Mood, is_blinking: Bool, has_hat: Bool) {
  skin = skin_of(player)
  if player == :lola { bun(brush) } else { curls(brush) }
  complexion(brush, skin)
  if player == :mateo { beard(brush) }
  features(brush, skin, player == :lola, mood, is_blinking)
  if player == :lola { parting(brush) } else { forelock(brush) }
  brush.oval(xy(-19, 4), 3.6, 6, skin.shadow)
  if player == :lola { brush.stroke("M-19 10 a6 8 0 1 0 0.1 0", "#ffd36b", 2) }
  if has_hat { brush.at(xy(0, -25), turn: -0.12, () => hat(brush)) }
}

pub fn complexion(brush: Brush, skin: Skin) {
  brush.shade(outline, xy(-24, 0), xy(20, 0), [skin.shadow, skin.light, skin.light])
  brush.glow(xy(-5, 10), 10, "#e0504a", 0.35)
}

pub fn features(brush: Brush, skin: Skin, is_made_up: Bool, mood: Mood, is_blinking: Bool) {
  brush.stroke("M10 -4 Q10.5 3 14.5 8.5 Q13 11.5 8 10.5", skin.shadow, 1.5)
  eyes(brush, is_made_up, mood, if is_blinking { 0.0 } else { mood.lids })
  lips(brush, is_made_up, mood)
}

fn eyes(brush: Brush, is_made_up: Bool, mood: Mood, lids: F64) {
  weight = if is_made_up { 1.7 } else { 2.7 }
  brush.at(xy(-2.5, -3), () => eye(brush, lids, mood.gaze, is_made_up))
  brush.at(xy(17.5, -3), facing: -0.74, () => eye(brush, lids, -mood.gaze, is_made_up))
  brush.stroke("M-11 {-9.5 - mood.brow * 0.6} Q-4 {-14.0 - mood.brow * 1.5} 5 -11", hair, weight)
  brush.stroke(
    "M13 {-10.0 - mood.mouth * 0.4} Q19 {-13.0 - mood.mouth * 0.5} 23 -10.5",
    hair,
    weight,
  )
}

fn eye(brush: Brush, lids: F64, gaze: F64, has_lashes: Bool) {
  if has_lashes { brush.stroke("M-6 0 L-9.5 -2.5", ink, 1.5) }
  if lids == 0.0 {
    brush.stroke("M-6 0.5 Q0 -3.5 6 1", ink, 1.8)
    return
  }

  lid = "M-6.5 0 Q0 {2.5 - 9.5 * lids} 6.5 0.6"
  opening = "{lid} Q0 5.6 -6.5 0 Z"
  brush.fill(opening, "#fff8ec")
  brush.inside(opening, () => {
    brush.dot(xy(gaze, -0.2), 3.2, "#2e170e")
    brush.dot(xy(gaze + 1.0, -0.6), 0.8, "#ffffff")
  })

  brush.stroke(lid, ink, 1.8)
}

fn lips(brush: Brush, is_made_up: Bool, mood: Mood) {
  (left, right) = ("{1.5 - mood.smirk * 0.7} {19.0 - mood.smirk}", "16 {18.6 - mood.smirk * 0.35}")
  opening = "M{left} Q9 {21.0 - mood.mouth * 0.45} {right} Q9 {21.0 + mood.mouth * 1.2} {left} Z"
  color = if is_made_up { "#c4122f" } else { "#a5523f" }
  brush.fill("M{left} Q7 15.4 9.5 16.4 Q12 15 {right} Q10 {27.5 + mood.mouth} {left} Z", color)
  brush.fill(opening, "#4a0c16")
  brush.inside(opening, () => brush.oval(xy(8, 17), 12, 4.6, "#fffaf0"))
  brush.stroke(opening, "#5a0f1a", 0.9)
}

fn bun(brush: Brush) {
  brush.at(xy(-19, -24), turn: -0.55, () => {
    brush.fill("M-10 6 L-17 -22 Q0 -38 17 -22 L10 6 Z", "#d9a94e")
    for x in [-10.0, -5.0, 0.0, 5.0, 10.0] {
      brush.line([xy(x * 0.6, 0), xy(x, -22)], "#7a4a18", 1.6)
    }
  })

  brush.dot(xy(-30, 6), 15, hair)
  brush.oval(xy(-4, -11), 27, 26, hair)
}

fn parting(brush: Brush) {
  brush.fill("M13 -27 C6 -16 -10 -19 -16 0 L-25 4 C-34 -42 22 -46 26 -12 Q22 -23 13 -27 Z", hair)
  brush.stroke("M6 -30 Q-12 -28 -20 -12 M0 -25 Q-10 -22 -15 -14", shine, 1.2)
  brush.stroke("M-15 -3 C-16 9 -7 9 -9 4", hair, 1.5)
  for petal in 0..7 {
    brush.at(xy(-28, -10), turn: F64(petal) * 0.9, () => brush.oval(xy(0, -5.5), 4.2, 5.5, ivory))
  }

  brush.dot(xy(-28, -10), 3.5, "#f0a93a")
}

fn curls(brush: Brush) {
  brush.oval(xy(-3, -11), 26, 25, hair)
  for curl in [xy(-25, -4), xy(-26, 8), xy(-22, 19)] { brush.dot(curl, 8.5, hair) }
}

fn forelock(brush: Brush) {
  brush.fill("M25 -14 Q18 -25 6 -22 Q-8 -24 -13 -12 L-14 6 L-24 0 C-32 -44 30 -48 25 -14 Z", hair)
  brush.stroke("M14 -30 Q-6 -35 -18 -18", shine, 1.2)
}

fn beard(brush: Brush) {
  jaw =
    "M-18 2 Q-12 18 -3 17 Q2 11 10 12 Q18 11 20 17 L24 10 C22 24 17 33 9 34 C-4 34 -18 24 -18 2 Z"
  brush.fill(jaw, "#2a181c70")
  brush.fill("M-1 16.5 Q4 11 10 12.6 Q16 11 19 16.5 Q13 14.6 10 15.2 Q5 14.6 -1 16.5 Z", hair)
}

// A flat-brimmed hat from Córdoba.
pub fn hat(brush: Brush) {
  brush.oval(xy(0, 0), 43, 6.5, "#120c12")
  brush.shade("M-24 -1 L-22 -23 Q0 -28 22 -23 L24 -1 Z", xy(-24, 0), xy(24, 0), [
    "#120c12", "#3a2c38",
  ])
  brush.fill("M-24 -2 L-23.4 -8 Q0 -5 23.4 -8 L24 -2 Q0 1 -24 -2 Z", "#f5a623")
}
