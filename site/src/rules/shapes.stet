// What the rules mean by "in the dish", "in the ring" and "on another letter", for claims to use.
// The code measures between centers, and these are about every spot that a letter covers. They
// share no function or constant with geometry.stet, so a slip there can't change them too.
import ./geometry { Point, Ring }

pub spec fn squared_gap(a: Point, b: Point) -> Int {
  (a.x - b.x) * (a.x - b.x) + (a.y - b.y) * (a.y - b.y)
}

const center_of_dish = Point { x: 0, y: 0 }

// A letter is a disc with a radius of 62.
spec fn covers(letter: Point, spot: Point) -> Bool { squared_gap(letter, spot) < 62 * 62 }

// The dish's radius is 1000, and no letter reaches into the outer 88 of that.
pub spec fn is_in_dish(letter: Point) -> Bool {
  every spot: Point {
    if covers(letter, spot) { squared_gap(center_of_dish, spot) < 912 * 912 }
  }
}

pub spec fn is_wholly_inside(letter: Point, ring: Ring) -> Bool {
  every spot: Point {
    if covers(letter, spot) { squared_gap(ring.center, spot) < ring.radius * ring.radius }
  }
}

pub spec fn is_wholly_outside(letter: Point, ring: Ring) -> Bool {
  every spot: Point {
    if covers(letter, spot) { squared_gap(ring.center, spot) > ring.radius * ring.radius }
  }
}

pub spec fn overlap(a: Point, b: Point) -> Bool {
  any spot: Point { covers(a, spot) and covers(b, spot) }
}

pub proof fn open_milk_is_clear(letter: Point, ring: Ring) {
  require geometry.is_open_milk(letter, ring)
  claim is_in_dish(letter)
  claim is_wholly_inside(letter, ring) == ring.holds(letter)
  claim is_wholly_outside(letter, ring) != ring.holds(letter)

  prove every spot: Point {
    if covers(letter, spot) { squared_gap(center_of_dish, spot) < 912 * 912 }
  } by {
    triangle(center_of_dish, letter, spot, 850, 62)
  }

  if ring.holds(letter) {
    prove every spot: Point {
      if covers(letter, spot) { squared_gap(ring.center, spot) < ring.radius * ring.radius }
    } by {
      triangle(ring.center, letter, spot, ring.radius - 62, 62)
    }
  } else {
    prove every spot: Point {
      if covers(letter, spot) { squared_gap(ring.center, spot) > ring.radius * ring.radius }
    } by {
      triangle(ring.center, spot, letter, ring.radius, 62)
    }
  }
}

pub proof fn apart_is_clear(a: Point, b: Point) {
  require geometry.are_apart(a, b)
  claim not overlap(a, b)

  prove every spot: Point { not (covers(a, spot) and covers(b, spot)) } by {
    triangle(a, spot, b, 62, 62)
  }
}

// The triangle inequality, with no square roots.
pub proof fn triangle(a: Point, b: Point, c: Point, first: Int, second: Int) {
  require first > 0, second > 0
  claim if squared_gap(a, b) <= first * first and squared_gap(b, c) < second * second {
    squared_gap(a, c) < (first + second) * (first + second)
  }

  if squared_gap(a, b) <= first * first and squared_gap(b, c) < second * second {
    dot_product_is_bounded(b.x - a.x, b.y - a.y, c.x - b.x, c.y - b.y, first, second)
  }
}

proof fn dot_product_is_bounded(x: Int, y: Int, u: Int, v: Int, first: Int, second: Int) {
  require first > 0, second > 0, x * x + y * y <= first * first, u * u + v * v <= second * second
  claim x * u + y * v <= first * second

  // Scale each vector by the other's bound. Their difference has a square that isn't negative, and
  // multiplying that out gives the claim.
  (across, down) = (x * second - u * first, y * second - v * first)
  prove across * across + down * down >= 0
  prove (x * x + y * y) * (second * second) <= first * first * (second * second)
  prove (u * u + v * v) * (first * first) <= second * second * (first * first)
  prove (first * second) * (x * u + y * v) <= (first * second) * (first * second)
}
