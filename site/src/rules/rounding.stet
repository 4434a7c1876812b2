// Lemmas that show that rounding a push to whole numbers spoils neither its length nor its way.
import ./geometry { Point }
import ./shapes { squared_gap }

pub spec fn is_unit(dx: F64, dy: F64) -> Bool {
  dx.abs() <= 1.01 and dy.abs() <= 1.01 and (dx * dx + dy * dy - 1.0).abs() <= 1e-5
}

// Whether this is the square of a number that's within one unit of `length`.
pub spec fn is_about(square: Int, length: F64) -> Bool {
  0 <= square <= 400_000 and (F64(square) - length * length).abs() <= 1.9 * length
}

pub proof fn scales_to_a_unit(x: F64, y: F64, gap: F64) {
  require x.abs() <= 4000.0, y.abs() <= 4000.0, 1.0 <= gap <= 6000.0
  require (gap * gap - (x * x + y * y)).abs() <= 2e-6
  claim is_unit(x / gap, y / gap)

  prove ((x / gap) * (x / gap) + (y / gap) * (y / gap) - 1.0).abs() <= 1e-5
}

proof fn has_short_sides(dx: F64, dy: F64) {
  require dx.abs() <= 5000.0, dy.abs() <= 5000.0, (dx * dx + dy * dy - 1.0).abs() <= 1e-5
  claim dx.abs() <= 1.01 and dy.abs() <= 1.01 and dx.abs() + dy.abs() <= 1.6
}

// (x, y) is a step of this length along (dx, dy), after rounding.
pub proof fn keeps_a_step(dx: F64, dy: F64, length: F64, x: Int, y: Int) {
  require is_unit(dx, dy), 72.0 <= length <= 400.0, x.abs() <= 4000, y.abs() <= 4000
  require (F64(x) - dx * length).abs() <= 0.52, (F64(y) - dy * length).abs() <= 0.52
  claim is_about(x * x + y * y, length)
  claim 70 * 70 <= x * x + y * y <= 402 * 402
  claim (if dx >= 0.0 { x >= 0 }) and (if dx <= 0.0 { x <= 0 })
  claim (if dy >= 0.0 { y >= 0 }) and (if dy <= 0.0 { y <= 0 })

  (u, v) = (dx * length, dy * length)
  has_short_sides(dx, dy)
  prove (u * u + v * v - length * length).abs() <= 2.0
  prove u.abs() + v.abs() <= 1.61 * length
  keeps_a_sign(dx, length, x)
  keeps_a_sign(dy, length, y)
  keeps_a_square(u, x)
  keeps_a_square(v, y)
  prove (F64(x * x + y * y) - length * length).abs() <= 1.8 * length
  is_in_range(x * x + y * y, length)
}

proof fn is_in_range(square: Int, length: F64) {
  require is_about(square, length), 72.0 <= length <= 400.0
  claim 70 * 70 <= square <= 402 * 402
}

proof fn keeps_a_sign(way: F64, length: F64, rounded: Int) {
  require way.abs() <= 1.01, 72.0 <= length <= 400.0, rounded.abs() <= 4000
  require (F64(rounded) - way * length).abs() <= 0.52
  claim (if way >= 0.0 { rounded >= 0 }) and (if way <= 0.0 { rounded <= 0 })
}

proof fn keeps_a_square(exact: F64, rounded: Int) {
  require exact.abs() <= 405.0, rounded.abs() <= 4000, (F64(rounded) - exact).abs() <= 0.52
  claim rounded * rounded <= 406 * 406
  claim (F64(rounded * rounded) - exact * exact).abs() <= 1.05 * exact.abs() + 0.3

  prove -406.0 <= F64(rounded) <= 406.0
}

pub proof fn leads_away(from: Point, to: Point, soap: Point) {
  require if from.x > soap.x { to.x >= from.x } else if from.x < soap.x { to.x <= from.x }
  require if from.y > soap.y { to.y >= from.y } else if from.y < soap.y { to.y <= from.y }
  claim squared_gap(to, soap) >= squared_gap(from, soap) + squared_gap(from, to)
}
