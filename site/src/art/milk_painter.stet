// Paints the milk and its dye on a canvas.
import browser
import math { tau }
import ../rules/geometry
import ./dyes
import ./marbling { Blot, Marbling }
import ./vector { Vector }

const radius = F64(geometry.dish_radius)

// Wipes a square canvas, and sets its pen to draw in the dish's own units.
pub fn start_frame(pen: CanvasRenderingContext2D) {
  size = F64(pen.canvas.width)
  pen.reset_transform()
  pen.clear_rect(0, 0, size, size)
  pen.translate(size / 2.0, size / 2.0)
  pen.scale(size / 2.0 / radius, size / 2.0 / radius)
}

pub fn trace_circle(pen: CanvasRenderingContext2D, center: Vector, size: F64) {
  pen.begin_path()
  pen.arc(center.x, center.y, size, 0, tau)
}

pub fn paint_milk(pen: CanvasRenderingContext2D, marbling: Marbling) {
  pen.save()
  pen.fill_style = dyes.milk
  pen.fill_rect(-radius, -radius, 2.0 * radius, 2.0 * radius)
  for blot in marbling.blots { paint_blot(pen, blot) }

  // Cutting the circle out afterward is quicker than clipping every blot to it.
  pen.global_alpha = 1
  pen.global_composite_operation = :destination_in
  trace_circle(pen, Vector {}, radius)
  pen.fill()
  pen.restore()
  paint_meniscus(pen)
}

fn paint_blot(pen: CanvasRenderingContext2D, blot: Blot) {
  pen.begin_path()
  for i, x in blot.outline.xs { pen.line_to(x, blot.outline.ys[i]) }
  pen.fill_style = blot.color
  pen.global_alpha = blot.opacity
  pen.fill()
}

// The milk darkens where it climbs the side of the dish.
fn paint_meniscus(pen: CanvasRenderingContext2D) {
  shade = pen.create_radial_gradient(0, 12, 0.9 * radius, 0, 0, radius)
  shade.add_color_stop(0, "rgb(110 85 40 / 0)")
  shade.add_color_stop(0.7, "rgb(110 85 40 / 0.06)")
  shade.add_color_stop(1, "rgb(110 85 40 / 0.22)")
  trace_circle(pen, Vector {}, radius)
  pen.fill_style = shade
  pen.fill()
}
