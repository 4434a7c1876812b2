// The dish itself. The dye has a canvas of its own, since it's slow to paint and often still.
import browser
import ../aiming
import ../art/forecast_painter { paint_cross, paint_label, paint_paths, paint_soap }
import ../art/milk_painter { paint_milk, start_frame }
import ../art/surface_painter { paint_surface }
import ../playback
import ../rules/geometry { Point }
import ../rules/tally
import ../session
import ../soap
import ./word_box

pub view Board() {
  <div id="board" class="board">
    <canvas id="milk" class.finished={session.shows_victory} aria-hidden="true"></canvas>
    <canvas
      id="dish"
      class.armed={session.is_armed}
      tabindex="0"
      role="application"
      aria-label="The dish. The arrow keys aim the soap, and Enter drops it."
      on.pointerdown={if event.button == 0 { aiming.press(event.id, point_of(event)) }}
      on.pointermove={aiming.move(event.id, point_of(event))}
      on.pointerup={lift(event)}
      on.pointercancel={aiming.cancel(event.id)}
      on.pointerleave={aiming.cancel(event.id)}
      on.keydown={press_key(event)}
      on.mount={await animate(element)}
    ></canvas>
    <p id="forecast" class="sr-only" role="status">{@forecast_in_words}</p>
  </div>
}

live forecast_in_words = match aiming.forecast {
  none => ""
  some(move) if move.after.is_solved() => "A drop here would solve the dish."
  some(move) => "After a drop here: {tally.what_is_left(move.after)}"
}

// Someone who clicks the milk with no word to drop is shown where to begin. The second click of a
// double click doesn't count, since the letters are still moving.
fn lift(event: PointerEvent) {
  if not session.is_armed and session.have_letters_landed and not session.game.is_won() {
    word_box.beckon()

    // On a phone the focus would bring up a keyboard over the list of words.
    if not event.touch { Window.focus("word") }
  }

  aiming.lift(event.id, point_of(event))
}

fn press_key(event: KeyEvent) {
  if not session.is_armed or event.ctrl or event.alt or event.meta { return }

  step = if event.shift { 10.0 } else { 50.0 }
  match event.key {
    "ArrowLeft" => aiming.nudge(-step, 0.0)
    "ArrowRight" => aiming.nudge(step, 0.0)
    "ArrowUp" => aiming.nudge(0.0, -step)
    "ArrowDown" => aiming.nudge(0.0, step)

    // The Enter that picked the word may still be held down.
    "Enter" | " " => if not event.repeat { aiming.let_go() }
    else => return
  }

  event.prevent_default()
}

fn point_of(event: PointerEvent) -> Point {
  scale = 2.0 * F64(geometry.dish_radius) / event.width
  Point.nearest_to((event.x - event.width / 2.0) * scale, (event.y - event.height / 2.0) * scale)
}

fn animate(canvas: HTMLCanvasElement) {
  surface = canvas.get_context("2d") else return
  milk = document.element("canvas#milk").get_context("2d") else return
  var painted_version = -1
  var last_frame = await Window.next_frame()
  loop {
    now = await Window.next_frame()

    is_calm = Window.matches_media("(prefers-reduced-motion: reduce)")

    // A hidden tab gets no frames, so a long gap counts as a short one.
    seconds = min(now - last_frame, 100.0) / 1000.0
    if is_calm { playback.skip_a_move(seconds) } else { playback.let_time_pass(seconds) }
    last_frame = now

    if fit(milk.canvas) or painted_version != session.dye_version {
      start_frame(milk)
      paint_milk(milk, session.shown.scene.marbling)
      painted_version = session.dye_version
    }

    paint_above_milk(surface, if is_calm { 0.0 } else { now / 1000.0 })
  }
}

fn paint_above_milk(pen: CanvasRenderingContext2D, seconds: F64) {
  _ = fit(pen.canvas)
  start_frame(pen)
  if aiming.forecast is some(move) {
    paint_paths(pen, session.seen_dish, move)
    paint_label(pen, move.drop, session.seen_dish)
  }

  now = F64(session.shown.scene.tick) + playback.between_ticks
  paint_surface(pen, session.game, session.shown.moves_drawn(), now, seconds)
  if aiming.forecast is some(move) { paint_soap(pen, move) }
  if soap.hinted_place is some(place) { paint_cross(pen, place) }
}

// Gives a canvas a pixel for each of the screen's. Returns true if that has wiped it.
fn fit(canvas: HTMLCanvasElement) -> Bool {
  size = (F64(canvas.client_width) * window.device_pixel_ratio).to_int_clamped(1, 1600)
  if canvas.width == size and canvas.height == size { return false }

  canvas.width = size
  canvas.height = size
  true
}
