const far_ring = Ring { center: Point { x: 0, y: -600 }, radius: 200 }

fn at(x: geometry.Coordinate, y: geometry.Coordinate) -> Point { Point { x, y } }

test "a letter goes straight away from the soap, and less far from a distant drop" {
  // At a gap of 500 the stride is 70 + 330 / 2, and at 1000 it's 70 + 330 / 5.
  expect landing(at(0, 0), at(-500, 0), far_ring, []) == at(235, 0)
  expect landing(at(0, 0), at(-300, -400), far_ring, []) == at(141, 188)
  expect landing(at(0, 0), at(1000, 0), far_ring, []) == at(-136, 0)
}

test "a letter that's right under the soap still moves" {
  expect landing(at(500, 400), at(500, 400), far_ring, []) == at(500, 0)
}

test "the rim stops a letter, and soap behind it brings it back" {
  expect landing(at(700, 0), at(600, 0), far_ring, []) == at(849, 0)
  expect landing(at(849, 0), at(950, 0), far_ring, []).x < 500
}

test "a letter settles beside one that's in its way" {
  settled = landing(at(0, 0), at(-500, 0), far_ring, [at(235, 0)])
  expect 124.0 <= distance(settled, at(235, 0)) <= 131.0
}

test "a letter that would land on the ring's line settles on the nearer side" {
  ring = Ring { center: at(0, 0), radius: 300 }
  expect ring.holds(landing(at(-515, 0), at(-1015, 0), ring, []))
  expect not ring.holds(landing(at(-555, 0), at(-1055, 0), ring, []))
}

test "a lone letter that's clear of the rim always moves" (x: i8, y: i8, soap_x: i8, soap_y: i8) {
  (from, soap) = (at(Int(x) * 4, Int(y) * 4), at(Int(soap_x) * 5, Int(soap_y) * 5))
  ring = Ring { center: at(0, 0), radius: 300 }
  expect is_farther(landing(from, soap, ring, []), from, soap)
}
