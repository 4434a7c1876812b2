import random

const far_ring = Ring { center: Point { x: 0, y: -600 }, radius: 200 }

fn at(x: geometry.Coordinate, y: geometry.Coordinate) -> Point { Point { x, y } }

test "a letter goes straight away from the soap, and less far from a distant drop" {
  // At a gap of 500 the stride is 70 + 330 / 2, and at 1000 it's 70 + 330 / 5.
  expect landing(at(0, 0), at(-500, 0), far_ring, []) == at(235, 0)
  expect landing(at(0, 0), at(-300, -400), far_ring, []) == at(141, 188)
  expect landing(at(0, 0), at(1000, 0), far_ring, []) == at(-136, 0)
}

test "a letter that's right under the soap still moves" {
  expect landing(at(500, 400), at(500, 400), far_ring, []) == at(500, 0)
}

test "the rim stops a letter, and soap behind it brings it back" {
  expect landing(at(700, 0), at(600, 0), far_ring, []) == at(849, 0)
  expect landing(at(849, 0), at(950, 0), far_ring, []).x < 500
}

test "a letter settles beside one that's in its way" {
  settled = landing(at(0, 0), at(-500, 0), far_ring, [at(235, 0)])
  expect 124.0 <= distance(settled, at(235, 0)) <= 131.0
}

test "a letter that would land on the ring's line settles on the nearer side" {
  ring = Ring { center: at(0, 0), radius: 300 }
  expect ring.holds(landing(at(-515, 0), at(-1015, 0), ring, []))
  expect not ring.holds(landing(at(-555, 0), at(-1055, 0), ring, []))
}

test "a lone letter that's clear of the rim always moves" (x: i8, y: i8, soap_x: i8, soap_y: i8) {
  (from, soap) = (at(Int(x) * 4, Int(y) * 4), at(Int(soap_x) * 5, Int(soap_y) * 5))
  ring = Ring { center: at(0, 0), radius: 300 }
  expect is_farther(landing(from, soap, ring, []), from, soap)
}

// The claims give the distance only for a letter that has room for its whole stride.
test "a letter that meets the rim or a crowd settles close to where it was going" (seed: Int) {
  var rng = random.new(seed)
  ring = Ring { center: at(100, -150), radius: 340 }
  from = at(rng.below(1200) - 600, rng.below(1200) - 600)
  soap = at(rng.below(1400) - 700, rng.below(1400) - 700)
  if from == soap { return }

  // Where it was going, by angles, which the code doesn't use.
  (dx, dy) = (F64(from.x - soap.x), F64(from.y - soap.y))
  (way, length) = (dy.atan2(dx), 70.0 + 330.0 / (1.0 + (dx.hypot(dy) / 500.0).powi(2)))
  (x, y) = (F64(from.x) + length * way.cos(), F64(from.y) + length * way.sin())
  (bearing, reach) = (y.atan2(x), min(x.hypot(y), 850.0))
  goal = Point.nearest_to(reach * bearing.cos(), reach * bearing.sin())
  straight = straight_away(from, soap)
  expect distance(straight, goal) <= 3.0 and distance(straight, at(0, 0)) <= 850.0

  others = List.filled_by(
    rng.below(8),
    _ => at(goal.x + rng.below(400) - 200, goal.y + rng.below(400) - 200),
  )
  var nearest: F64? = none
  for steps in reverse 0..=24 {
    for turn in 0..16 {
      (aside, angle) = (10.0 * F64(steps), F64(turn) * tau / 16.0)
      place = Point.nearest_to(
        F64(straight.x) + aside * angle.cos(),
        F64(straight.y) + aside * angle.sin(),
      )
      if is_free(place, ring, others) and is_farther(place, from, soap) { nearest = aside }
    }
  }

  landed = landing(from, soap, ring, others)
  match nearest {
    some(aside) => expect distance(landed, straight).is_near(aside, 1.0)
    none => expect landed == from
  }
}
