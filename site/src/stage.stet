// The stage's three canvases, and the loop that keeps each one painted.
import browser
import ./art/artists/acting
import ./art/artists/spectator
import ./art/brush { Brush }
import ./art/embroidery
import ./art/geometry { xy }
import ./art/layout { Camera }
import ./art/room
import ./art/scene
import ./art/shawl
import ./game
import ./rules/show { Player }

// The room has a canvas of its own, since it only changes with the window or a finished flower. So
// has the audience, which would add half to every frame's work, and mostly sits still.
type Layer = room | audience | scene

// What a layer shows. The scene has nothing to compare, since it's painted in every frame.
type Picture =
  | room(flowers: Int, rested_at: Int)
  | audience(watched: Player, pose: spectator.Pose)
  | scene

pub view Stage() {
  <div class="stage">
    <Canvas layer={:room} aria-hidden="true"/>
    <Canvas layer={:audience} class="audience" aria-hidden="true"/>
    <Canvas
      layer={:scene}
      role="img"
      aria-label="A dancer and a guitarist embroider a black shawl for a small audience"
    />
  </div>
}

view Canvas(layer: Layer, ...canvas) {
  // A canvas comes back blank after the browser resets its graphics.
  var was_reset = false

  fn keep_painted(canvas: HTMLCanvasElement) {
    brush = Brush { pen: canvas.get_context("2d") else return }
    canvas.on_contextrestored(_ => @was_reset = true)
    var painted: Picture? = none
    loop {
      picture = picture_for(layer, painted)
      was_resized = resize(canvas)
      if was_resized or @was_reset or picture == :scene or painted != picture {
        paint(canvas, brush, picture)
        painted = picture
        @was_reset = false
      }

      _ = await Window.next_frame()
    }
  }

  <canvas ... on.mount={await keep_painted(element)}></canvas>
}

fn picture_for(layer: Layer, painted: Picture?) -> Picture {
  (show, now) = (game.session.show, game.session.now)
  match layer {
    :room => {
      // Loops sway, so a flower is always painted as it was when it came to rest.
      flowers = embroidery.resting_count(game.session)
      if painted is some(:room(count, rested_at)) and count == flowers {
        return :room(flowers, rested_at)
      }

      :room(flowers, now)
    }
    :audience => :audience(show.dancer(), acting.audience_pose(show.dance, now))
    :scene => :scene
  }
}

fn paint(canvas: HTMLCanvasElement, brush: Brush, picture: Picture) {
  camera = Camera.fit(xy(F64(canvas.width), F64(canvas.height)))
  brush.pen.clear_rect(0, 0, canvas.width, canvas.height)
  brush.at(camera.origin, scale: camera.scale, () => match picture {
    :room(flowers, rested_at) => {
      room.paint(brush, camera)
      shawl.paint(brush)
      for number in 0..flowers { embroidery.paint(brush, game.session, number, rested_at) }
    }
    :audience(watched, pose) => scene.paint_audience(brush, camera.layout, watched, pose)
    :scene =>
      scene.paint(brush, camera.layout, camera.type_size(density()), game.session, game.run_up)
  })
}

fn density() -> F64 { min(window.device_pixel_ratio, 2.0) }

// Gives the canvas as many pixels as it covers, and says whether that changed it.
fn resize(canvas: HTMLCanvasElement) -> Bool {
  width = (F64(canvas.client_width) * density()).to_int_clamped(1, 8192)
  height = (F64(canvas.client_height) * density()).to_int_clamped(1, 8192)
  if canvas.width == width and canvas.height == height { return false }
  canvas.width = width
  canvas.height = height
  true
}
