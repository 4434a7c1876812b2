// Dye on milk, as in paper marbling. Each blot of dye is an outline, and a current moves the points
// of every outline. The currents keep areas as they are, so colors stretch and curl but never mix.
import ./flow { Flow }
import ./outline { Outline }
import ./vector { Vector }

pub data Blot { color: Literal, opacity: F64, outline: Outline }

// The blots are in order of age, and later ones lie on top. `spacing` is about how far apart an
// outline's points are at a bend, so a larger one gives the same picture more roughly and quickly.
pub type Marbling { pub readonly blots: List<Blot>, spacing: F64 }

// Stirring makes outlines longer without end. Past this many points, the oldest dye sinks. A curve
// needs four times the spacing to halve its points, so a rough picture keeps about the same dye.
fn most_points(spacing: F64) -> F64 { 60_000.0 * (15.0 / spacing).sqrt() }

pub fn Marbling.new(spacing: F64) -> Marbling { Marbling { blots: [], spacing } }

pub fn Marbling.point_count(self) -> Int { @blots.sum(blot => blot.outline.size()) }

// Adds a round blot, which shoulders the older dye aside.
pub fn Marbling.drip(edit self, center: Vector, radius: F64, color: Literal, opacity: F64) {
  @spread(center, radius)
  @blots.push(Blot { color, opacity, outline: Outline.circle(center, radius, @spacing) })
}

pub fn Marbling.spread(edit self, center: Vector, radius: F64) {
  for edit blot in @blots { blot.outline.spread(center, radius) }
}

pub fn Marbling.drift(edit self, flow: Flow) {
  for edit blot in @blots { blot.outline.drift(flow) }
}

// Evens out the points of each outline, which currents stretch apart and bunch together.
pub fn Marbling.smooth(edit self) {
  for edit blot in @blots { blot.outline = blot.outline.respaced(@spacing) }
  while F64(@point_count()) > most_points(@spacing) { _ = @blots.remove(0) }
}
