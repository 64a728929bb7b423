// Where the carnations lie on the shawl. Each is sewn in the hoop, and then makes way for the next.
import ../rules/session { Session }
import ../rules/show { Show }
import ./brush { Brush }
import ./carnation
import ./geometry { progress, xy }
import ./silk { Silk }

data Place { x: F64, y: F64, scale: F64, turn: F64 }
Place is vector

const moving_time = 800

// A petal may still be unraveling after its flower has moved.
const resting_time = 1400

const in_hoop = Place { x: 0, y: 0, scale: 1, turn: 0 }

const set_aside = [
  Place { x: -252, y: -112, scale: 0.52, turn: -0.4 },
  Place { x: 252, y: -112, scale: 0.52, turn: 0.4 },
  Place { x: 0, y: 230, scale: 0.35, turn: 0 },
  in_hoop,
]

const bouquet = [
  Place { x: -214, y: -82, scale: 0.74, turn: -0.5 },
  Place { x: 214, y: -82, scale: 0.74, turn: 0.5 },
  Place { x: 0, y: 142, scale: 0.8, turn: 0 },
  Place { x: 0, y: -78, scale: 0.8, turn: 0 },
]

// Goes from 0 to 1 as the hoop comes off, and the flowers spread over the finished shawl.
pub fn finale(show: Show, now: Int) -> F64 {
  if show.is_over() and show.dance.phase is :over(_, at) {
    progress(now - at - 1800, 1200)
  } else {
    0.0
  }
}

// How many of the first flowers are lying still, and needn't be painted in every frame.
pub fn resting_count(session: Session) -> Int {
  if finale(session.show, session.now) > 0.0 { return 0 }
  is_moving = session.now - session.began_at < resting_time
  max(session.show.past_dances.size - (if is_moving { 1 } else { 0 }), 0)
}

// Paints one dance's flower, wherever it has got to.
pub fn paint(brush: Brush, session: Session, number: Int, now: Int) {
  show = session.show
  moved = match show.past_dances.size - number {
    0 => 0.0
    1 => progress(now - session.began_at, moving_time)
    else => 1.0
  }

  waiting = in_hoop + (set_aside[number] - in_hoop) * moved
  place = waiting + (bouquet[number] - waiting) * finale(show, now)
  dance = show.past_dances.get(number) else show.dance
  brush.at(xy(place.x, place.y), scale: place.scale, turn: place.turn, () => {
    carnation.paint(brush, dance, Silk.of(number), now)
  })
}
