// Where one push takes a letter.
import math { tau }
import ./geometry { Point, Ring, are_apart, distance, is_open_milk, squared_distance }
import ./rounding { is_about, is_unit }
import ./shapes { squared_gap }

// How far a push carries a letter that's this far from the soap. It's never less than a letter's
// radius, so that even the weakest push can get a letter across the ring's line.
pub fn stride(gap: F64) -> F64 {
  claim if 0.0 <= gap <= 6000.0 { 72.0 <= result <= 400.0 }

  70.0 + 330.0 / (1.0 + gap * gap / 250_000.0)
}

pub proof fn a_near_letter_goes_further(near: F64, far: F64) {
  require 0.0 <= near, near + 1.0 <= far, far <= 2000.0
  claim stride(near) > stride(far)
}

// The way that leads straight away from the soap, as a step of one unit.
fn way_out(from: Point, soap: Point) -> (F64, F64) {
  claim is_unit(result.0, result.1)
  claim (result.0 * distance(from, soap) - F64(from.x - soap.x)).abs() <= 1e-9
  claim (result.1 * distance(from, soap) - F64(from.y - soap.y)).abs() <= 1e-9
  claim if from.x > soap.x { result.0 >= 0.0 } else if from.x < soap.x { result.0 <= 0.0 }
  claim if from.y > soap.y { result.1 >= 0.0 } else if from.y < soap.y { result.1 <= 0.0 }

  // A letter that's right under the soap has no way that leads away, and goes up.
  if from == soap { return (0.0, -1.0) }
  (x, y, gap) = (F64(from.x - soap.x), F64(from.y - soap.y), distance(from, soap))
  prove (gap * gap - (x * x + y * y)).abs() <= 2e-6
  proof rounding.scales_to_a_unit(x, y, gap)
  (x / gap, y / gap)
}

// Where a letter would land if nothing at all were in its way.
fn carried(from: Point, soap: Point) -> Point {
  spec full = stride(distance(from, soap))
  spec way = way_out(from, soap)

  // It goes one stride straight away from the soap, give or take the rounding to whole numbers.
  claim if from.is_on_milk() { (F64(result.x - from.x) - way.0 * full).abs() <= 0.52 }
  claim if from.is_on_milk() { (F64(result.y - from.y) - way.1 * full).abs() <= 0.52 }
  claim if from.is_on_milk() { is_about(squared_gap(from, result), full) }

  // So a push is never too small to see or a leap across the dish, and it always leads away.
  claim if from.is_on_milk() { 70 * 70 <= squared_gap(from, result) <= 402 * 402 }
  claim if from.is_on_milk() { squared_gap(result, soap) > squared_gap(from, soap) }

  (dx, dy) = way_out(from, soap)
  length = stride(distance(from, soap))
  to = from.moved_by(dx * length, dy * length)
  proof if from.is_on_milk() {
    prove from.x.abs() <= 1000 and from.y.abs() <= 1000
    prove (dx * length).abs() <= 405.0 and (dy * length).abs() <= 405.0
    rounding.keeps_a_step(dx, dy, length, to.x - from.x, to.y - from.y)
    rounding.leads_away(from, to, soap)
  }

  to
}

// Where a letter would land if nothing but the rim were in its way.
pub fn straight_away(from: Point, soap: Point) -> Point {
  carried(from, soap).kept_within(geometry.float_limit)
}

// Small steps to the side of a landing place that's taken, with the shortest first.
const sidesteps: List<(F64, F64)> = List.filled_by(16 * 24, i => {
  (reach, angle) = (F64(i / 16 + 1) * 10.0, F64(i % 16) * tau / 16.0)
  (reach * angle.cos(), reach * angle.sin())
})

pub fn is_free(point: Point, ring: Ring, others: [Point]) -> Bool {
  is_open_milk(point, ring) and others.all(other => are_apart(point, other))
}

pub fn is_farther(point: Point, than: Point, soap: Point) -> Bool {
  squared_distance(point, soap) > squared_distance(than, soap)
}

// A letter goes straight away from the soap, or else to the nearest free place beside that. It
// never shoves another, since only the word's letters may move. So one that's hemmed in stays put.
pub fn landing(from: Point, soap: Point, ring: Ring, others: [Point]) -> Point {
  claim is_a_push(from, result, soap, ring, others)

  spec straight = straight_away(from, soap)
  claim if is_free(straight, ring, others) and is_farther(straight, from, soap) {
    result == straight
  }

  claim result == from or (is_free(result, ring, others) and is_farther(result, from, soap))

  ideal = straight_away(from, soap)
  if is_free(ideal, ring, others) and is_farther(ideal, from, soap) { return ideal }

  for (dx, dy) in sidesteps {
    beside = ideal.moved_by(dx, dy)
    if is_free(beside, ring, others) and is_farther(beside, from, soap) { return beside }
  }

  from
}

// One push, as the claims about a drop know it. With room to go, the letter goes its whole stride.
// It stays put only if the rim, the ring's line or other letters rule out every place that it
// tries.
pub spec fn is_a_push(from: Point, to: Point, soap: Point, ring: Ring, others: [Point]) -> Bool {
  (open, straight) = (carried(from, soap), straight_away(from, soap))
  has_room = squared_gap(open, geometry.middle) < 850 * 850 and is_vacant(open, ring, others)
  is_hemmed_in = not is_a_way_out(straight, from, soap, ring, others) and every step in sidesteps {
    not is_a_way_out(straight.moved_by(step.0, step.1), from, soap, ring, others)
  }

  (if has_room and from.is_on_milk() { to == open })
    and if is_hemmed_in { to == from } else { is_a_way_out(to, from, soap, ring, others) }
}

spec fn is_a_way_out(place: Point, from: Point, soap: Point, ring: Ring, others: [Point]) -> Bool {
  is_vacant(place, ring, others) and squared_gap(place, soap) > squared_gap(from, soap)
}

spec fn is_vacant(place: Point, ring: Ring, others: [Point]) -> Bool {
  is_open_milk(place, ring) and every other in others { are_apart(place, other) }
}
