// The dish itself. The dye has a canvas of its own, since it's slow to paint and often still.
import browser
import ../art/milk_painter { paint_milk, start_frame }
import ../art/surface_painter { paint_surface }
import ../rules/geometry { Point }
import ../session

pub view Board() {
  <div class="board">
    <canvas id="milk" aria-hidden="true"></canvas>
    <canvas
      id="dish"
      role="img"
      aria-label="The dish"
      on.pointerup={session.drop_at(point_of(event))}
      on.mount={await animate(element)}
    ></canvas>
  </div>
}

fn point_of(event: PointerEvent) -> Point {
  scale = 2.0 * F64(geometry.dish_radius) / event.width
  Point.nearest_to((event.x - event.width / 2.0) * scale, (event.y - event.height / 2.0) * scale)
}

fn animate(canvas: HTMLCanvasElement) {
  surface = canvas.get_context("2d") else return
  milk = document.element("canvas#milk").get_context("2d") else return
  var painted_version = -1
  var last_frame = await Window.next_frame()
  loop {
    now = await Window.next_frame()

    // A hidden tab gets no frames, so a long gap counts as a short one.
    session.let_time_pass(min(now - last_frame, 100.0) / 1000.0)
    last_frame = now

    _ = fit(canvas)
    if fit(milk.canvas) or painted_version != session.dye_version {
      start_frame(milk)
      paint_milk(milk, session.scene.marbling)
      painted_version = session.dye_version
    }

    start_frame(surface)
    paint_surface(surface, session.game, session.scene, session.between_ticks, now / 1000.0)
  }
}

// Gives a canvas a pixel for each of the screen's. Returns true if that has wiped it.
fn fit(canvas: HTMLCanvasElement) -> Bool {
  size = (F64(canvas.client_width) * window.device_pixel_ratio).to_int_clamped(1, 1600)
  if canvas.width == size and canvas.height == size { return false }

  canvas.width = size
  canvas.height = size
  true
}
