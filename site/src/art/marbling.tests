import math { pi }

fn points(blot: Blot) -> List<Vector> {
  List.filled_by(blot.outline.size(), i => Vector { x: blot.outline.xs[i], y: blot.outline.ys[i] })
}

fn area(blot: Blot) -> F64 {
  corners = points(blot)
  var twice = 0.0
  for i, point in corners {
    next = corners[(i + 1) % corners.size]
    twice += point.x * next.y - next.x * point.y
  }

  twice / 2.0
}

fn eddy(center: Vector, reach: F64, angle: F64) -> Flow {
  var flow = Flow.still()
  flow.twirl(center, reach, angle)
  flow
}

fn one_blot() -> Marbling {
  var marbling = Marbling(10.0)
  marbling.drip(Vector { x: 200.0 }, 100.0, "red", 1.0)
  marbling
}

test "a twirl draws a blot out, and keeps its area" {
  var marbling = one_blot()
  for _ in 0..100 {
    marbling.drift(eddy(Vector {}, 400.0, 0.1))
    marbling.smooth()
  }

  expect marbling.point_count() > 2 * one_blot().point_count()
  expect area(marbling.blots[0]).is_near(pi * 100.0 * 100.0, 600.0)
}

test "a twirl leaves alone what's beyond its reach" {
  var marbling = one_blot()
  marbling.drift(eddy(Vector { x: -300.0 }, 390.0, 0.5))
  expect marbling == one_blot()
}

test "a new blot pushes an older one clear of itself" {
  var marbling = one_blot()
  marbling.drip(Vector {}, 150.0, "blue", 1.0)
  expect points(marbling.blots[0]).all(point => point.length() > 150.0)
  expect area(marbling.blots[0]).is_near(pi * 100.0 * 100.0, 300.0)
}

test "the oldest dye sinks when there's too much" {
  var marbling = one_blot()
  for _ in 0..400 { marbling.drip(Vector {}, 900.0, "blue", 1.0) }
  marbling.smooth()
  expect marbling.point_count() <= 90_000
  expect not marbling.blots.is_empty() and marbling.blots.all(blot => blot.color == "blue")
}
