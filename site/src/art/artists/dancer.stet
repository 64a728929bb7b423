// The dancer. The origin is on the floor between the feet.
import math { pi }
import ../../rules/show { Player }
import ../brush { Brush }
import ../geometry { Point, mix, polar, progress, xy }
import ../silk { ivory }
import ./body { Arm, Leg, deep_red, red, shoe_height }
import ./face { Mood }

// `arm` and `turned` go from 0 to 1, as the arm rises and as the back is turned on the guitarist.
// `sway` swings between -1 and 1.
pub data Pose { mood: Mood, heel_age: Int, toe_age: Int, arm: F64, turned: F64, sway: F64 }

// Goes from 1 to 0 as the jolt of a stamp dies away.
fn Pose.jolt(self) -> F64 { 1.0 - progress(min(@heel_age, @toe_age), 300) }

pub fn paint(brush: Brush, player: Player, pose: Pose, now: Int) {
  brush.oval(xy(4, 0), if player == :lola { 100.0 } else { 66.0 }, 11, "#1a080650")
  facing = if pose.turned < 0.5 { 1.0 } else { -1.0 }
  breadth = max((pose.turned * pi).cos().abs(), 0.45)
  brush.at(xy(0, 0), facing: facing * breadth, () => {
    waist = xy(pose.sway * 4.0, -262.0 + 4.0 * pose.jolt())
    legs(brush, player, pose, waist)
    if player == :lola { skirt(brush, pose, waist, now) }
    brush.at(waist, turn: -0.05 - 0.025 * pose.sway - 0.05 * pose.arm, () => {
      signal_arm(brush, player, pose)
      body.torso(brush, player, shows_back: facing < 0.0)

      // The head stays on the guitarist as the body turns, for a look over the shoulder.
      body.head(brush, player, pose.mood, now, facing: facing, has_hat: pose.arm < 0.5)
      body.arm(brush, player, arm_on_hip(player, pose))
    })
  })
}

// The front foot strikes with its heel and the back one with its toe, and each then rebounds.
fn legs(brush: Brush, player: Player, pose: Pose, waist: Point) {
  (heel, toe) = (1.0 - progress(pose.heel_age, 240), 1.0 - progress(pose.toe_age, 240))
  (front_lift, back_lift) = ((heel * pi).sin() * 20.0, (toe * pi).sin() * 14.0 + toe * 15.0)
  back = Leg {
    hip: waist + xy(-10, 22),
    knee: xy(-10.0 + back_lift * 1.1, -134.0 - back_lift * 0.3),
    ankle: xy(-30.0 - toe * 12.0, -shoe_height - back_lift),
    pitch: toe * 0.9,
  }

  front = Leg {
    hip: waist + xy(10, 22),
    knee: xy(32.0 + front_lift * 1.2, -136.0 - front_lift * 0.6),
    ankle: xy(22.0 + heel * 10.0, -shoe_height - front_lift),
    pitch: heel * -0.4,
  }

  impact(brush, xy(-42, 0), pose.toe_age)
  impact(brush, xy(36, 0), pose.heel_age)
  body.leg(brush, player, back, false)
  body.leg(brush, player, front, true)
  if player == :mateo {
    brush.at(waist, () => brush.fill("M-27 0 H27 Q33 30 30 58 L4 84 Q-8 46 -30 26 Z", body.twill))
  }
}

fn impact(brush: Brush, place: Point, age: Int) {
  spread = progress(age + 90, 400)
  brush.faded(1.0 - spread, () => {
    brush.oval(place, 20.0 + 60.0 * spread, 4.0 + 9.0 * spread, "#ffe6a890")
    for angle in [-1.25, -0.8, 0.8, 1.25] {
      ray = [place + polar(angle, 16.0 + 40.0 * spread), place + polar(angle, 30.0 + 44.0 * spread)]
      brush.line(ray, "#fff0c4", 2.2)
    }
  })
}

fn skirt(brush: Brush, pose: Pose, waist: Point, now: Int) {
  for tier in [2.0, 1.0, 0.0] {
    middle = waist + xy(-pose.sway * 4.0 * tier, 92.0 + tier * (34.0 - 4.0 * pose.jolt()))
    reach = xy(34.0 + tier * (17.0 + 3.0 * pose.jolt()), -12.0 - tier * 5.0)
    body.ruffle(brush, middle - reach, middle + reach, pose.jolt(), now)
  }

  hips = "M-19 0 H19 C36 20 42 45 44 80 Q10 118 -43 108 C-46 60 -44 24 -19 0 Z"
  brush.at(waist, () => {
    brush.shade(hips, xy(-44, 0), xy(14, 0), [deep_red, red])
    body.polka_dots(brush, hips, 12, 110)
  })
}

fn arm_on_hip(player: Player, pose: Pose) -> Arm {
  shoulder = body.shoulder(player, -1) + xy(0, -7) * pose.turned
  Arm { shoulder, elbow: xy(-76.0 - 3.0 * pose.jolt(), -44), wrist: xy(-38, -2), hand: 2.1 }
}

// At rest this arm curls in front. Raised, it lifts Lola's open fan or Mateo's hat into the light.
fn signal_arm(brush: Brush, player: Player, pose: Pose) {
  shoulder = body.shoulder(player, 1)
  elbow = shoulder + polar(mix(2.7 + 0.07 * pose.sway, 0.6, pose.arm), 60)
  wrist = elbow + polar(mix(1.5 - 0.25 * pose.sway, -0.2, pose.arm), mix(46, 56, pose.arm))
  hand = mix(0.8 - 0.55 * pose.sway, -0.1, pose.arm)
  grip = wrist + polar(hand, 12)
  brush.glow(grip + xy(0, -24), 120, "#fff0b8", 0.85 * pose.arm)
  brush.at(grip, turn: hand, () => {
    if player == :lola {
      fan(brush, mix(0.02, 1.3, pose.arm))
    } else if pose.arm >= 0.5 {
      brush.at(xy(-26, -12), scale: 1.12, turn: -0.15, () => face.hat(brush))
    }
  })

  body.arm(brush, player, Arm { shoulder, elbow, wrist, hand })
}

fn fan(brush: Brush, spread: F64) {
  for leaf in -5..=5 {
    brush.at(xy(0, 0), turn: spread * F64(leaf) / 5.0, () => {
      brush.stroke("M0 4 V-26", "#3a160e", 2)
      brush.fill(
        "M-3 -22 L-8 -58 Q0 -65 8 -58 L3 -22 Z",
        if leaf % 2 == 0 { deep_red } else { red },
      )
      brush.stroke("M-7.5 -58 Q0 -65 7.5 -58", ivory, 2.4)
    })
  }
}
