// Places in the dish. They're whole numbers, so every browser agrees on who is in the ring.
// The claims here write their numbers out, so that a slip in a constant can't change them too.
import ./shapes { squared_gap }

pub const dish_radius = 1000
pub const letter_radius = 62

// Letters keep this close to the middle, which leaves room to drop soap behind one at the rim.
pub const float_limit = 850

// A point may be well outside the dish, since a push is worked out before the rim stops it.
pub type Coordinate = Int where -2000 <= it <= 2000

// The middle of the dish is (0, 0), and y points down.
pub data Point { x: Coordinate, y: Coordinate }

pub const middle = Point { x: 0, y: 0 }

pub fn Point.nearest_to(x: F64, y: F64) -> Point {
  claim if x.abs() <= 1999.0 { (F64(result.x) - x).abs() <= 0.51 }
  claim if y.abs() <= 1999.0 { (F64(result.y) - y).abs() <= 0.51 }

  Point { x: x.round().to_int_clamped(-2000, 2000), y: y.round().to_int_clamped(-2000, 2000) }
}

pub fn Point.moved_by(self, dx: F64, dy: F64) -> Point {
  claim if @x.abs() <= 1500 and dx.abs() <= 450.0 { (F64(result.x - @x) - dx).abs() <= 0.52 }
  claim if @y.abs() <= 1500 and dy.abs() <= 450.0 { (F64(result.y - @y) - dy).abs() <= 0.52 }

  Point.nearest_to(F64(@x) + dx, F64(@y) + dy)
}

pub fn squared_distance(a: Point, b: Point) -> Int {
  claim result == squared_gap(a, b)

  (a.x - b.x) * (a.x - b.x) + (a.y - b.y) * (a.y - b.y)
}

pub fn distance(a: Point, b: Point) -> F64 {
  claim 0.0 <= result <= 6000.0 and (a == b or result >= 1.0)
  claim (result * result - F64(squared_distance(a, b))).abs() <= 1e-6

  F64(squared_distance(a, b)).sqrt()
}

pub fn Point.is_on_milk(self) -> Bool {
  claim result == (@x * @x + @y * @y <= 1000 * 1000)

  squared_distance(self, middle) <= dish_radius * dish_radius
}

// The point itself if it's within `limit` of the middle, and otherwise the nearest one that is.
pub fn Point.kept_within(self, limit: Int) -> Point {
  claim if limit == 850 and squared_gap(self, middle) < 850 * 850 { result == self }

  reach = distance(self, middle)
  if reach <= F64(limit) { return self }

  // One unit is given up, so that rounding can't carry the point back over the limit.
  scale = F64(limit - 1) / reach
  Point.nearest_to(F64(@x) * scale, F64(@y) * scale)
}

pub type RingRadius = Int where 200 <= it <= 500

pub data Ring { center: Point, radius: RingRadius }

pub fn Ring.holds(self, point: Point) -> Bool {
  claim result == (squared_gap(@center, point) < @radius * @radius)

  squared_distance(point, @center) < @radius * @radius
}

// Whether a letter at this point would lie across the ring's line, neither plainly in nor out.
pub fn Ring.cuts(self, point: Point) -> Bool {
  inner = @radius - letter_radius
  outer = @radius + letter_radius
  inner * inner < squared_distance(point, @center) < outer * outer
}

// Whether a letter may rest here, if no other is in the way.
pub fn is_open_milk(point: Point, ring: Ring) -> Bool {
  spec gap = squared_gap(ring.center, point)
  spec is_off_the_line =
    gap <= (ring.radius - 62) * (ring.radius - 62) or gap >= (ring.radius + 62) * (ring.radius + 62)
  claim result == (point.x * point.x + point.y * point.y <= 850 * 850 and is_off_the_line)

  squared_distance(point, middle) <= float_limit * float_limit and not ring.cuts(point)
}

// Whether letters at these two points would be clear of each other.
pub fn are_apart(a: Point, b: Point) -> Bool {
  claim result == (squared_gap(a, b) >= 124 * 124)

  squared_distance(a, b) >= 4 * letter_radius * letter_radius
}
