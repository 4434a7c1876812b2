// Paints the soap that's being held over the dish, and an arrow for each push that it would give.
import browser
import ../rules/dish { Dish, Floater, Trail }
import ../rules/game { Drop, Move }
import ../rules/geometry { Point }
import ./dyes
import ./milk_painter { trace_circle }
import ./surface_painter { serif }
import ./vector { Vector }

const ink = "#1b2636"

// This goes under the letters.
pub fn paint_paths(pen: CanvasRenderingContext2D, before: Dish, move: Move) {
  for i, floater in before.floaters { paint_path(pen, floater, move.trails[i], before) }
}

fn paint_path(pen: CanvasRenderingContext2D, floater: Floater, trail: Trail, dish: Dish) {
  end = Vector.of(trail.stops.last() else return)
  pen.save()
  trace_circle(pen, end, F64(geometry.letter_radius) - 6.0)
  pen.fill_style = "rgb(255 255 255 / 0.75)"
  pen.fill()
  pen.set_line_dash([20, 12])
  pen.line_width = 9
  pen.stroke_style = dyes.color_of(floater.letter, dish)
  pen.stroke()
  pen.restore()

  var from = Vector.of(floater.at)
  for stop in trail.stops {
    to = Vector.of(stop)
    if to != from {
      paint_arrow(pen, from, (to - from).angle(), (to - from).length())
    }

    from = to
  }
}

fn paint_arrow(pen: CanvasRenderingContext2D, from: Vector, angle: F64, length: F64) {
  pen.save()
  pen.translate(from.x, from.y)
  pen.rotate(angle)
  pen.begin_path()
  pen.move_to(0, 0)
  pen.line_to(length, 0)
  pen.move_to(length - 24.0, -20)
  pen.line_to(length, 0)
  pen.line_to(length - 24.0, 20)
  stroke_in_ink(pen)
  pen.restore()
}

// Marks the place that a hint gives.
pub fn paint_cross(pen: CanvasRenderingContext2D, place: Point) {
  at = Vector.of(place)
  pen.begin_path()
  for slope in [-1.0, 1.0] {
    pen.move_to(at.x - 20.0, at.y - 20.0 * slope)
    pen.line_to(at.x + 20.0, at.y + 20.0 * slope)
  }

  stroke_in_ink(pen)
}

// A line of milk round the ink keeps it clear over any dye.
fn stroke_in_ink(pen: CanvasRenderingContext2D) {
  pen.line_cap = :round
  pen.line_join = :round
  for (width, color) in [(18.0, dyes.milk), (8.0, ink)] {
    pen.line_width = width
    pen.stroke_style = color
    pen.stroke()
  }
}

// The soap is a bubble.
pub fn paint_soap(pen: CanvasRenderingContext2D, move: Move) {
  at = Vector.of(move.drop.at)
  film = pen.create_radial_gradient(at.x - 12.0, at.y - 14.0, 4, at.x, at.y, 42)
  film.add_color_stop(0, "rgb(255 255 255 / 0.95)")
  film.add_color_stop(0.5, "rgb(190 235 255 / 0.6)")
  film.add_color_stop(1, "rgb(230 170 255 / 0.8)")
  trace_circle(pen, at, 40.0)
  pen.fill_style = film
  pen.fill()
  pen.line_width = 6
  pen.stroke_style = ink
  pen.stroke()
}

// The word goes above or below the soap, whichever is on the milk and clearer of letters.
pub fn paint_label(pen: CanvasRenderingContext2D, drop: Drop, dish: Dish) {
  sides = [-100.0, 100.0].map(dy => Vector.of(drop.at) + Vector { y: dy })
  place = sides.max_by(side => clearance(side, dish)) else return
  word = drop.word.text
  pen.font = "italic bold 58px {serif}"
  pen.text_align = :center
  half_width = pen.measure_text(word).width / 2.0 + 28.0
  room = max(0.0, 980.0 * 980.0 - (place.y.abs() + 40.0).powi(2)).sqrt()
  limit = max(0.0, room - half_width)
  x = place.x.clamp(-limit, limit)

  pen.begin_path()
  pen.round_rect(x - half_width, place.y - 40.0, 2.0 * half_width, 80, 30.0)
  pen.fill_style = "rgb(27 38 54 / 0.85)"
  pen.fill()
  pen.fill_style = dyes.milk
  pen.fill_text(word, x, place.y + 16.0)
}

fn clearance(place: Vector, dish: Dish) -> Int {
  if place.y.abs() > 900.0 { return -1 }

  point = Point.nearest_to(place.x, place.y)
  gaps = dish.floaters.map(floater => geometry.squared_distance(point, floater.at))

  // Past a point more room makes no difference, which keeps the label from flitting about.
  min(gaps.min() else 0, 140 * 140)
}
