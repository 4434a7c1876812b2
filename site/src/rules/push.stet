// Where one push takes a letter.
import math { tau }
import ./geometry { Point, Ring, are_apart, distance, is_open_milk, squared_distance }

// How far a push carries a letter that's this far from the soap. It's never less than a letter's
// radius, so that even the weakest push can get a letter across the ring's line.
pub fn stride(gap: F64) -> F64 { 70.0 + 330.0 / (1.0 + gap * gap / 250_000.0) }

// Where a letter would land if nothing but the rim were in its way.
pub fn straight_away(from: Point, soap: Point) -> Point {
  gap = distance(from, soap)

  // A letter that's right under the soap has no way that leads away, and goes up.
  (dx, dy) = if from == soap {
    (0.0, -1.0)
  } else {
    (F64(from.x - soap.x) / gap, F64(from.y - soap.y) / gap)
  }

  landing = Point.nearest_to(F64(from.x) + dx * stride(gap), F64(from.y) + dy * stride(gap))
  landing.kept_within(geometry.float_limit)
}

// Small steps to the side of a landing place that's taken, with the shortest first.
const sidesteps: List<(F64, F64)> = List.filled_by(16 * 24, i => {
  (reach, angle) = (F64(i / 16 + 1) * 10.0, F64(i % 16) * tau / 16.0)
  (reach * angle.cos(), reach * angle.sin())
})

pub fn is_free(point: Point, ring: Ring, others: [Point]) -> Bool {
  is_open_milk(point, ring) and others.all(other => are_apart(point, other))
}

pub fn is_farther(point: Point, than: Point, soap: Point) -> Bool {
  squared_distance(point, soap) > squared_distance(than, soap)
}

// A letter goes straight away from the soap, or else to the nearest free place beside that. It
// never shoves another, since only the word's letters may move. So one that's hemmed in stays put.
pub fn landing(from: Point, soap: Point, ring: Ring, others: [Point]) -> Point {
  spec straight = straight_away(from, soap)
  claim if is_free(straight, ring, others) and is_farther(straight, from, soap) {
    result == straight
  }

  claim result == from or (is_free(result, ring, others) and is_farther(result, from, soap))

  ideal = straight_away(from, soap)
  if is_free(ideal, ring, others) and is_farther(ideal, from, soap) { return ideal }

  for (dx, dy) in sidesteps {
    beside = Point.nearest_to(F64(ideal.x) + dx, F64(ideal.y) + dy)
    if is_free(beside, ring, others) and is_farther(beside, from, soap) { return beside }
  }

  from
}
