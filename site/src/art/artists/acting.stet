// How the artists act out what's happening in the game.
import ../../rules/dance { Dance }
import ../../rules/session { Session }
import ./face { Mood }
import ./guitarist

// The age of something that hasn't happened.
const long_ago = 60_000

pub fn guitarist_pose(session: Session) -> guitarist.Pose {
  show = session.show
  strum = session.presses.last_where(press => press.player == show.guitarist())
  guitarist.Pose {
    mood: guitarist_mood(show.dance, session.now),
    strum_age: strum.map(press => session.now - press.at) else long_ago,
    stroke: if strum?.key == :second { -1.0 } else { 1.0 },
    chord: show.dance.petals.size % 4,
  }
}

fn guitarist_mood(dance: Dance, now: Int) -> Mood {
  match dance.phase {
    :inventing(_) => :poised
    :dancing(_) if dance.petals.last()?.count(:loose) == 0 => :beaming
    :dancing(_) | :silent(_, _) => :intent
    :over(:caught, at) => if now - at < 1500 { :startled } else { :laughing }
    :over(_, _) => :sly
  }
}
