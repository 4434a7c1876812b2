// How the milk moves in one tick. Dozens of eddies may be turning at once, so they're added up on a
// lattice, and each point of dye then has only to look up the four nodes around it.
import ./vector { Vector }

// The lattice reaches past the rim, since dye that's pushed out of sight can be drawn back in.
const half_width = 1200.0
const cell = 20.0
const nodes_across = 121

// How far the milk at each node moves, row by row.
pub type Flow { dxs: List<F64>, dys: List<F64> }

pub fn Flow.still() -> Flow {
  count = nodes_across * nodes_across
  Flow { dxs: List.filled(count, 0.0), dys: List.filled(count, 0.0) }
}

// Turns the milk clockwise, by a small angle at the center and less and less out to `reach`.
pub fn Flow.twirl(edit self, center: Vector, reach: F64, angle: F64) {
  for row in node_near(center.y - reach)..=node_near(center.y + reach) {
    for column in node_near(center.x - reach)..=node_near(center.x + reach) {
      node = row * nodes_across + column
      x = F64(column) * cell - half_width + @dxs[node] - center.x
      y = F64(row) * cell - half_width + @dys[node] - center.y
      nearness = 1.0 - (x * x + y * y) / (reach * reach)
      if nearness <= 0.0 { continue }

      // Taking half the angle for its own tangent gives a true rotation with no call of sin or cos.
      tangent = 0.5 * angle * nearness * nearness * nearness
      sin = 2.0 * tangent / (1.0 + tangent * tangent)
      @dxs[node] -= (x * tangent + y) * sin
      @dys[node] -= (y * tangent - x) * sin
    }
  }
}

fn node_near(place: F64) -> Int {
  ((place + half_width) / cell).round().to_int_clamped(0, nodes_across - 1)
}

pub fn Flow.carry(self, edit xs: [F64], edit ys: [F64]) {
  for i in 0..xs.size {
    if xs[i].abs() >= half_width or ys[i].abs() >= half_width { continue }

    (across, down) = ((xs[i] + half_width) / cell, (ys[i] + half_width) / cell)
    column = across.to_int_clamped(0, nodes_across - 2)
    row = down.to_int_clamped(0, nodes_across - 2)
    (node, right, lower) = (row * nodes_across + column, across - F64(column), down - F64(row))
    xs[i] += blend(@dxs, node, right, lower)
    ys[i] += blend(@dys, node, right, lower)
  }
}

// The value part of the way across and down the cell that has `node` at its top left.
fn blend(values: [F64], node: Int, right: F64, lower: F64) -> F64 {
  below = node + nodes_across
  top = values[node] + (values[node + 1] - values[node]) * right
  bottom = values[below] + (values[below + 1] - values[below]) * right
  top + (bottom - top) * lower
}
