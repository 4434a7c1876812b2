// The cross that marks where a hint says to drop its word.
import ./geometry { Point }
import ./shapes { squared_gap }

// Where a pointer is taken to be. One that's on the milk and near the cross is right on it.
pub fn snapped(pointer: Point, cross: Point) -> Point {
  // A player who has left the milk can't be brought back onto it, where a word could be dropped.
  claim if not pointer.is_on_milk() { not result.is_on_milk() }
  claim if pointer.is_on_milk() {
    result == if squared_gap(pointer, cross) < 80 * 80 { cross } else { pointer }
  }

  if not pointer.is_on_milk() { return pointer }
  if geometry.squared_distance(pointer, cross) < 80 * 80 { cross } else { pointer }
}
