// Dye on milk, as in paper marbling. Each blot of dye is an outline, and a current moves the points
// of every outline. The currents keep areas as they are, so colors stretch and curl but never mix.
import math { tau }
import ./vector { Vector }

pub data Blot { color: Literal, opacity: F64, outline: List<Vector> }

// The blots are in order of age, and later ones lie on top. `spacing` is about how far apart the
// points of an outline are, so a larger one gives the same picture more roughly and more quickly.
pub type Marbling { pub readonly blots: List<Blot>, spacing: F64 }

// Stirring makes outlines longer without end. Past this length in all, the oldest dye sinks.
const longest_outlines = 600_000.0

pub fn Marbling.new(spacing: F64) -> Marbling { Marbling { blots: [], spacing } }

pub fn Marbling.point_count(self) -> Int { @blots.sum(blot => blot.outline.size) }

// Adds a round blot, which shoulders the older dye aside.
pub fn Marbling.drip(edit self, center: Vector, radius: F64, color: Literal, opacity: F64) {
  @spread(center, radius)
  count = (tau * radius / @spacing).to_int_clamped(12, 1000)
  outline = List.filled_by(count, i => center + Vector.at_angle(tau * F64(i) / F64(count), radius))
  @blots.push(Blot { color, opacity, outline })
}

// Opens a hole of this radius, and moves the dye outward to make room for it.
pub fn Marbling.spread(edit self, center: Vector, radius: F64) {
  for edit blot in @blots {
    for edit point in blot.outline {
      (dx, dy) = (point.x - center.x, point.y - center.y)
      scale = (1.0 + radius * radius / (dx * dx + dy * dy + 0.01)).sqrt()
      point.x = center.x + dx * scale
      point.y = center.y + dy * scale
    }
  }
}

// Turns the milk clockwise, by a small angle at the center and less and less out to `reach`.
pub fn Marbling.twirl(edit self, center: Vector, reach: F64, angle: F64) {
  squared_reach = reach * reach
  for edit blot in @blots {
    for edit point in blot.outline {
      (dx, dy) = (point.x - center.x, point.y - center.y)
      squared_gap = dx * dx + dy * dy
      if squared_gap >= squared_reach { continue }

      // Taking half the angle for its own tangent gives a true rotation with no call of sin or cos.
      nearness = 1.0 - squared_gap / squared_reach
      tangent = 0.5 * angle * nearness * nearness * nearness
      scale = 1.0 / (1.0 + tangent * tangent)
      (cos, sin) = ((1.0 - tangent * tangent) * scale, 2.0 * tangent * scale)
      point.x = center.x + dx * cos - dy * sin
      point.y = center.y + dx * sin + dy * cos
    }
  }
}

// Evens out the points of each outline, which currents stretch apart and bunch together.
pub fn Marbling.smooth(edit self) {
  for edit blot in @blots { blot.outline = respaced(blot.outline, @spacing) }
  while F64(@point_count()) * @spacing > longest_outlines { _ = @blots.remove(0) }
}

fn respaced(outline: [Vector], spacing: F64) -> List<Vector> {
  count = outline.size
  var points = List<Vector>()
  for i, point in outline {
    next = outline[(i + 1) % count]
    if count > 12 and i % 2 == 1 and is_within(outline[i - 1], next, 0.6 * spacing) { continue }

    points.push(point)
    if not is_within(point, next, 1.4 * spacing) {
      // The new point follows the curve through its four neighbors, so no corner shows.
      (before, beyond) = (outline[(i + count - 1) % count], outline[(i + 2) % count])
      points.push((point + next) * (9.0 / 16.0) - (before + beyond) * (1.0 / 16.0))
    }
  }

  points
}

fn is_within(a: Vector, b: Vector, gap: F64) -> Bool {
  (a.x - b.x) * (a.x - b.x) + (a.y - b.y) * (a.y - b.y) < gap * gap
}
