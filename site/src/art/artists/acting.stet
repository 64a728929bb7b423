// How the artists and the audience act out what's happening in the game.
import ../../audience
import ../../rules/dance { Dance }
import ../../rules/session { Session }
import ../geometry { mix, progress }
import ./dancer
import ./face { Mood }
import ./guitarist
import ./spectator { Guest }

// The age of something that hasn't happened.
const long_ago = 60_000

pub fn dancer_pose(session: Session) -> dancer.Pose {
  dance = session.show.dance
  now = session.now
  dancer.Pose {
    mood: dancer_mood(dance),
    heel_age: session.time_since(session.show.dancer(), :first) else long_ago,
    toe_age: session.time_since(session.show.dancer(), :second) else long_ago,
    arm: dance.arm.up_at().map(at => progress(now - at + 30, 150)) else 0.0,
    turned: if dance.phase is :over(:caught, at) { progress(now - at - 150, 320) } else { 0.0 },
    sway: sway(dance, now),
  }
}

fn dancer_mood(dance: Dance) -> Mood {
  match dance.phase {
    :dancing(_) if (dance.petals.last()?.dancer_points() else 0) > 0 => :beaming
    :over(:caught, _) => :sly
    :over(:held, _) => :beaming
    :over(:spoiled, _) => :laughing
    else => :poised
  }
}

// The dancer settles into her pose as the arm goes up, so that she can stop dead.
fn sway(dance: Dance, now: Int) -> F64 {
  stillness = dance.arm.up_at().map(at => progress(now - at, 400)) else 0.0
  (F64(now) / 480.0).sin() * (1.0 - stillness)
}

pub fn guitarist_pose(session: Session) -> guitarist.Pose {
  show = session.show
  strum = session.presses.last_where(press => press.player == show.guitarist())
  guitarist.Pose {
    mood: guitarist_mood(show.dance, session.now),
    strum_age: strum.map(press => session.now - press.at) else long_ago,
    stroke: if strum?.key == :second { -1.0 } else { 1.0 },
    chord: show.dance.petals.size % 4,
  }
}

fn guitarist_mood(dance: Dance, now: Int) -> Mood {
  match dance.phase {
    :inventing(_) => :poised
    :dancing(_) if dance.petals.last()?.count(:loose) == 0 => :beaming
    :dancing(_) | :silent(_, _) => :intent
    :over(:caught, at) => if now - at < 1500 { :startled } else { :laughing }
    :over(_, _) => :sly
  }
}

pub fn audience_pose(dance: Dance, now: Int) -> spectator.Pose {
  reaction = audience.reaction(dance)
  interest = mix(reaction.from, reaction.to, progress(now - reaction.at, 380))
  var pose = spectator.Pose { lean: max(interest, 0.0), slump: max(-interest, 0.0), clapping: 0.0 }
  if now % 1300 >= 1190 { pose.blinking = Guest.all[now / 1300 * 3 % audience.size] }
  if audience.ovation(dance) is some(ovation) {
    age = now - ovation.at
    pose.clapping = progress(age + 150, 150) - progress(age - ovation.lasts, 300)
    pose.clapping_for = age.clamp(0, ovation.lasts)
  }

  if audience.throws_at(dance) is some(at) {
    pose.throwing = progress(now - at + 150, 150) - progress(now - at - 350, 300)
  }

  pose
}
