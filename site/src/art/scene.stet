// Everything on the stage that moves.
import ../rules/session { Session }
import ../rules/show { Player }
import ./artists/acting
import ./artists/dancer
import ./artists/guitarist
import ./artists/spectator { Guest }
import ./brush { Brush }
import ./embroidery
import ./geometry { xy }
import ./hoop
import ./layout { Layout, side_of }
import ./meter
import ./sign
import ./speech
import ./tribute

pub fn paint(brush: Brush, layout: Layout, type_size: F64, session: Session, run_up: Int) {
  show = session.show
  now = session.now

  // These go on first, so that they can't hide a bead, an artist or the flower that's being sewn.
  meter.paint(brush, type_size, show.dance.applause_shown())
  sign.paint(brush, show, now)

  for number in embroidery.resting_count(session)..=show.past_dances.size {
    embroidery.paint(brush, session, number, now)
  }

  brush.faded(1.0 - embroidery.finale(show, now), () => hoop.paint(brush, session, run_up))
  for player in Player.all { artist(brush, layout, session, player) }
  tribute.paint(brush, layout, show, now)
  for player in Player.all {
    speech.paint_tally(brush, layout, type_size, show, player, now)
    speech.paint_quip(brush, layout, show, player, now)
  }
}

fn artist(brush: Brush, layout: Layout, session: Session, player: Player) {
  side = side_of(player)
  brush.at(xy(side * layout.feet.x, layout.feet.y), facing: -side, () => {
    if player == session.show.guitarist() {
      guitarist.paint(brush, player, acting.guitarist_pose(session), session.now)
    } else {
      dancer.paint(brush, player, acting.dancer_pose(session), session.now)
    }
  })
}

// They all turn toward the dancer, and each leans in front of the next one's chair.
pub fn paint_audience(brush: Brush, layout: Layout, watched: Player, pose: spectator.Pose) {
  guests = if watched == :lola { Guest.all[..] } else { Guest.all.reversed() }
  for guest in guests {
    seat = if guest.is_inner { layout.inner_seat } else { layout.outer_seat }
    is_nearest = guest.side == side_of(watched) and not guest.is_inner
    own_pose = if is_nearest { pose } else { spectator.Pose { ..pose, throwing: 0.0 } }
    brush.at(xy(guest.side * seat.x, seat.y), scale: 0.54, facing: side_of(watched), () => {
      spectator.paint(brush, guest, own_pose)
    })
  }
}
