// The canvas, and the loop that keeps it painted.
import browser
import ./art/artists/acting
import ./art/artists/spectator
import ./art/brush { Brush }
import ./art/embroidery
import ./art/geometry { xy }
import ./art/layout { Camera }
import ./art/room
import ./art/scene
import ./art/shawl
import ./game
import ./rules/show { Player }

pub view Stage() {
  <div class="stage">
    <canvas aria-hidden="true" on.mount={await keep_room_painted(element)}></canvas>
    <canvas
      class="audience"
      aria-hidden="true"
      on.mount={await keep_audience_painted(element)}
    ></canvas>
    <canvas
      role="img"
      aria-label="A dancer and a guitarist embroider a black shawl for a small audience"
      on.mount={await animate(element)}
    ></canvas>
  </div>
}

// The room has a canvas of its own, since it only changes with the window or a finished flower.
fn keep_room_painted(canvas: HTMLCanvasElement) {
  brush = brush_for(canvas) else return

  // Loops sway, so a flower is always painted as it was when it came to rest.
  var flowers_painted = 0, rested_at = 0
  loop {
    flowers = embroidery.resting_count(game.session)
    if flowers != flowers_painted { rested_at = game.session.now }
    if resize(canvas) or flowers != flowers_painted {
      flowers_painted = flowers
      camera = camera_for(canvas)
      brush.at(camera.origin, scale: camera.scale, () => {
        room.paint(brush, camera)
        shawl.paint(brush)
        for number in 0..flowers { embroidery.paint(brush, game.session, number, rested_at) }
      })
    }

    _ = await Window.next_frame()
  }
}

// So has the audience, which would add half to every frame's work, and mostly sits still.
fn keep_audience_painted(canvas: HTMLCanvasElement) {
  brush = brush_for(canvas) else return
  var painted: (Player, spectator.Pose)? = none
  loop {
    show = game.session.show
    (watched, pose) = (show.dancer(), acting.audience_pose(show.dance, game.session.now))
    if resize(canvas) or painted != (watched, pose) {
      painted = (watched, pose)
      camera = camera_for(canvas)
      brush.pen.clear_rect(0, 0, canvas.width, canvas.height)
      brush.at(camera.origin, scale: camera.scale, () => {
        scene.paint_audience(brush, camera.layout, watched, pose)
      })
    }

    _ = await Window.next_frame()
  }
}

fn animate(canvas: HTMLCanvasElement) {
  brush = brush_for(canvas) else return
  loop {
    _ = resize(canvas)
    camera = camera_for(canvas)
    brush.pen.clear_rect(0, 0, canvas.width, canvas.height)
    brush.at(camera.origin, scale: camera.scale, () => {
      scene.paint(brush, camera.layout, camera.type_size(density()), game.session, game.run_up)
    })

    _ = await Window.next_frame()
  }
}

// A canvas comes back blank after the browser resets its graphics. Taking its size away then has it
// painted afresh in the next frame, like one that's new.
fn brush_for(canvas: HTMLCanvasElement) -> Brush? {
  canvas.on_contextrestored(_ => canvas.width = 0)
  Brush { pen: try canvas.get_context("2d") }
}

fn density() -> F64 { min(window.device_pixel_ratio, 2.0) }

// Gives the canvas as many pixels as it covers, and says whether that changed it.
fn resize(canvas: HTMLCanvasElement) -> Bool {
  width = (F64(canvas.client_width) * density()).to_int_clamped(1, 8192)
  height = (F64(canvas.client_height) * density()).to_int_clamped(1, 8192)
  if canvas.width == width and canvas.height == height { return false }
  canvas.width = width
  canvas.height = height
  true
}

fn camera_for(canvas: HTMLCanvasElement) -> Camera {
  Camera.fit(xy(F64(canvas.width), F64(canvas.height)))
}
