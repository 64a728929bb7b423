// Everything on the stage that moves.
import ../rules/session { Session }
import ./brush { Brush }
import ./embroidery
import ./hoop

pub fn paint(brush: Brush, session: Session) {
  show = session.show
  now = session.now
  embroidery.paint(brush, session, now)
  brush.faded(1.0 - embroidery.finale(show, now), () => hoop.paint(brush, show, now))
}
