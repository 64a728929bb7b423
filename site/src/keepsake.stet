// Saves the finished shawl as a picture.
import browser
import ./art/brush { Brush, box }
import ./art/embroidery
import ./art/geometry { xy }
import ./art/layout { side_of }
import ./art/shawl
import ./art/silk { ink }
import ./game
import ./rules/session { Session }
import ./rules/show { Player }

// By this long after the end, every flower and thread has come to rest.
const settling_time = 5000

pub action save() {
  skip if running

  canvas = document.create_element("canvas")
  canvas.width = 1760
  canvas.height = 1300
  brush = Brush { pen: canvas.get_context("2d") else panic("a new canvas has no 2D context") }
  brush.at(xy(880, 500), scale: 2.0, () => paint(brush, game.session))
  picture = await canvas.blob("image/png") else panic("the picture couldn't be encoded")
  Files.download(File([picture], "catch-my-heels.png", type: "image/png"))
}

fn paint(brush: Brush, session: Session) {
  brush.fill(box(-440, -250, 880, 650), "#d98f4a")
  brush.glow(xy(0, 100), 600, "#f9d391", 1)
  shawl.paint(brush)
  for number in 0..=session.show.past_dances.size {
    embroidery.paint(brush, session, number, session.now + settling_time)
  }

  for player in Player.all {
    brush.write(
      "{player.title} {session.show.score(player)}",
      xy(side_of(player) * 300.0, 340),
      32,
      ink,
    )
  }
}
