// Everything on the stage that moves.
import ../rules/session { Session }
import ./brush { Brush }
import ./hoop

pub fn paint(brush: Brush, session: Session) { hoop.paint(brush, session.show, session.now) }
