// The embroidery hoop, which is also the phrase's clock. Each step is a bead on its rim, and a
// spark goes around once for each repeat. Nothing here gives a stop away: that's the arm's job.
import math { tau }
import ../keys { letter }
import ../rules/lap { Lap }
import ../rules/phrase { Foot, Phrase, Step, are_spaced, closing_pause, is_quick }
import ../rules/session { Session }
import ../rules/show { Player, key_for }
import ../rules/timing { allowance }
import ./brush { Brush }
import ./geometry { Point, mix, polar, progress, xy }
import ./silk { color_of, ink, ivory, turquoise }

const radius = 158.0

// The beads are in the dancer's color, and have the letters of the reader's keys.
data Cast { dancer: Player, reader: Player }

// The computer's keys are no use to a person who's chasing it.
fn cast_of(session: Session) -> Cast {
  dancer = session.show.dancer()
  Cast { dancer, reader: if session.house == [dancer] { dancer.other() } else { dancer } }
}

// As a pause ends, the spark is `run_up` milliseconds short of the session's clock.
pub fn paint(brush: Brush, session: Session, run_up: Int) {
  (show, now, cast) = (session.show, session.now, cast_of(session))
  brush.arc(radius, 0, tau, "#4a2812", 13)
  brush.arc(radius + 3.0, 0, tau, "#8c5a2b", 4)
  brush.arc(radius - 3.0, 0, tau, "#74461f", 4)
  match show.dance.phase {
    :inventing(stamps) => sketch(brush, cast, stamps, now)
    :dancing(lap) => clock(brush, cast, lap, now - run_up)
    :silent(lap, _) if now < lap.end() => clock(brush, cast, lap, now - run_up)
    :silent(lap, _) => {
      // The spark runs on into a repeat that never comes, to tempt the guitarist.
      ghost = Lap(lap.phrase, lap.round, lap.end())
      opacity = 1.0 - progress(now - ghost.first_step_at(), 700)
      brush.faded(opacity, () => clock(brush, cast, ghost, now - run_up))
    }
    :over(_, _) => return
  }
}

// The beads of a phrase that's being invented. As it closes, they slide to their final places.
fn sketch(brush: Brush, cast: Cast, stamps: [Step], now: Int) {
  proved require are_spaced(stamps)

  last = stamps.last() else return
  open_length = max(now - stamps[0].at + closing_pause, 4000)
  closed_length = Phrase.of(stamps)?.length(0) else open_length
  closing = progress(now - last.at - (closing_pause - 250), 250)
  length = mix(F64(open_length), F64(closed_length), closing)
  angles = stamps.map(stamp => tau * F64(stamp.at - stamps[0].at) / length)
  beads(brush, cast, stamps, angles, now)
}

fn clock(brush: Brush, cast: Cast, lap: Lap, now: Int) {
  for step in lap.repeat.due {
    (from, to) = (angle_at(lap, step.at - allowance), angle_at(lap, step.at + allowance))
    brush.arc(radius, from, to, "#d8b072", 5)
  }

  trail(brush, angle_at(lap, now))
  beads(brush, cast, lap.repeat.due, lap.repeat.due.map(step => angle_at(lap, step.at)), now)

  // Pins show where each press really fell: the dancer's outside the rim, and the guitar's inside.
  for stamp in lap.repeat.stamps {
    pin(brush, polar(angle_at(lap, stamp.at), radius + 24.0), cast.dancer)
  }

  for strum in lap.repeat.strums {
    pin(brush, polar(angle_at(lap, strum), radius - 24.0), cast.dancer.other())
  }

  spark = polar(angle_at(lap, now), radius)
  brush.glow(spark, 30, "#fff3c8", 0.75)
  brush.dot(spark, 8, "#ffffff")
}

// The phrase's first step is at the top.
fn angle_at(lap: Lap, time: Int) -> F64 {
  tau * F64(time - lap.first_step_at()) / F64(lap.length())
}

fn trail(brush: Brush, angle: F64) {
  for i in 1..=6 {
    brush.arc(radius, angle - 0.08 * F64(i), angle, "#fff6dc40", 13.0 - F64(i) * 1.6)
  }
}

// The stars go on first, so that one can't lie over the bead before it.
fn beads(brush: Brush, cast: Cast, steps: [Step], angles: [F64], now: Int) {
  for i, angle in angles {
    if is_quick(steps, i) { star(brush, angle) }
  }

  for i, step in steps { bead(brush, cast, step.foot, angles[i], now - step.at) }
}

// Its points show around a bead that has swollen. The inward ones stop short of the flower's loops.
fn star(brush: Brush, angle: F64) {
  points = List.filled_by(16, i => {
    point = polar(angle, radius) + polar(F64(i) * tau / 16.0, if i % 2 == 0 { 30.0 } else { 19.0 })
    polar(point.angle(), max(point.length(), radius - 19.0)).svg()
  })

  brush.fill("M{points.join(" L")} Z", turquoise)
}

// It has a dark rim, since it may stand on a star.
fn pin(brush: Brush, place: Point, player: Player) {
  brush.dot(place, 5.5, ink)
  brush.dot(place, 4, color_of(player))
}

// A heel is round and a toe is pointed. Each swells as its moment comes.
fn bead(brush: Brush, cast: Cast, foot: Foot, angle: F64, age: Int) {
  swell = if age < 0 { 1.0 } else { mix(1.4, 1, progress(age, 220)) }
  brush.at(polar(angle, radius), scale: swell, () => {
    if foot == :heel {
      brush.dot(xy(0, 0), 17, ink)
      brush.dot(xy(0, 0), 15, color_of(cast.dancer))
    } else {
      diamond = "M0 -18 L18 0 L0 18 L-18 0 Z"
      brush.stroke(diamond, ink, 4)
      brush.fill(diamond, ivory)
    }

    brush.write(letter(cast.reader, key_for(foot)), xy(0, 1), 18, ink)
  })
}
