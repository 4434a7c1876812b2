// The edge of a blot of dye, as a closed chain of points. This is where a frame's time goes, so the
// points are kept in plain lists of numbers.
import math { tau }
import ./flow { Flow }
import ./vector { Vector }

pub type Outline { pub readonly xs: List<F64>, pub readonly ys: List<F64> }

const fewest_points = 12

pub fn Outline.circle(center: Vector, radius: F64, spacing: F64) -> Outline {
  count = (tau * radius / spacing).to_int_clamped(fewest_points, 1000)
  points = List.filled_by(count, i => center + Vector.at_angle(tau * F64(i) / F64(count), radius))
  Outline { xs: points.map(point => point.x), ys: points.map(point => point.y) }
}

pub fn Outline.size(self) -> Int { @xs.size }

// Moves every point outward, by enough to open a hole of this radius.
pub fn Outline.spread(edit self, center: Vector, radius: F64) {
  (center_x, center_y) = (center.x, center.y)
  edit xs = @xs[..]
  edit ys = @ys[..]
  for i in 0..xs.size {
    (dx, dy) = (xs[i] - center_x, ys[i] - center_y)
    scale = (1.0 + radius * radius / (dx * dx + dy * dy + 0.01)).sqrt()
    xs[i] = center_x + dx * scale
    ys[i] = center_y + dy * scale
  }
}

pub fn Outline.drift(edit self, flow: Flow) { flow.carry(edit @xs, edit @ys) }

// The same shape, with points added where it bends and taken away where it runs straight.
pub fn Outline.respaced(self, spacing: F64) -> Outline {
  (lengths, tolerance) = (@side_lengths(), spacing / 28.0)
  bends = @bends(lengths)
  var xs = List<F64>(), ys = List<F64>()
  for i in 0..@size() {
    if i % 2 == 1 and @size() > fewest_points {
      span = lengths[i - 1] + lengths[i]
      is_straight = bulge(bends[i], span).abs() < tolerance / 2.0
      if span < 0.6 * spacing or (is_straight and span < 4.0 * spacing) { continue }
    }

    xs.push(@xs[i])
    ys.push(@ys[i])

    next = if i + 1 == @size() { 0 } else { i + 1 }
    offset = bulge((bends[i] + bends[next]) / 2.0, lengths[i])
    if lengths[i] > 5.0 * spacing or (lengths[i] > spacing and offset.abs() > tolerance) {
      aside = (offset / lengths[i]).clamp(-0.1, 0.1)
      xs.push((@xs[i] + @xs[next]) / 2.0 + (@ys[next] - @ys[i]) * aside)
      ys.push((@ys[i] + @ys[next]) / 2.0 - (@xs[next] - @xs[i]) * aside)
    }
  }

  Outline { xs, ys }
}

// How far the middle of an arc with this curvature stands out from its chord.
fn bulge(bend: F64, length: F64) -> F64 { bend * length * length / 8.0 }

// The distance from each point to the next.
fn Outline.side_lengths(self) -> List<F64> {
  List.filled_by(@size(), i => {
    next = if i + 1 == @size() { 0 } else { i + 1 }
    (dx, dy) = (@xs[next] - @xs[i], @ys[next] - @ys[i])
    (dx * dx + dy * dy).sqrt()
  })
}

// The curvature at each point, which is positive where the outline turns clockwise.
fn Outline.bends(self, lengths: [F64]) -> List<F64> {
  List.filled_by(@size(), i => {
    before = if i == 0 { @size() - 1 } else { i - 1 }
    next = if i + 1 == @size() { 0 } else { i + 1 }
    (in_x, in_y) = (@xs[i] - @xs[before], @ys[i] - @ys[before])
    (out_x, out_y) = (@xs[next] - @xs[i], @ys[next] - @ys[i])
    sine = (in_x * out_y - in_y * out_x) / (lengths[before] * lengths[i] + 0.0001)

    // The sine falls again past a right angle, and the tip of a streak mustn't pass for straight.
    turn = if in_x * out_x + in_y * out_y < 0.0 { 1.0.copysign(sine) } else { sine }
    2.0 * turn / (lengths[before] + lengths[i] + 0.0001)
  })
}
