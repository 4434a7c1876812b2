// When each part of a move happens. Time is counted in ticks from the moment the soap lands.
import ../rules/game { Move }
import ../rules/geometry { Point }
import ./vector { Vector }

pub const ticks_a_second = 60.0

// Each push has a beat of its own, so that a doubled letter is seen to be pushed twice.
pub const push_ticks = 36
const settle_ticks = 44
pub const finale_ticks = 110

pub fn beats(move: Move) -> Int {
  max(1, move.trails.map(trail => trail.stops.size).max() else 0)
}

// The tick at which the last letter stops.
pub fn pushes_end(move: Move) -> Int { beats(move) * push_ticks }

// The tick at which the milk is still again.
pub fn end(move: Move) -> Int {
  pushes_end(move) + (if move.after.is_solved() { finale_ticks } else { settle_ticks })
}

// How far through a stretch of time `now` is, from 0 to 1.
pub fn progress(now: F64, start: Int, length: Int) -> F64 {
  ((now - F64(start)) / F64(length)).clamp(0.0, 1.0)
}

pub fn ease_out(part: F64) -> F64 { 1.0 - (1.0 - part) * (1.0 - part) }

pub fn ease_in_out(part: F64) -> F64 { part * part * (3.0 - 2.0 * part) }

// Where a letter is on its way through these stops.
pub fn position(start: Point, stops: [Point], now: F64) -> Vector {
  var at = Vector.of(start)
  for beat, stop in stops {
    at = at.toward(Vector.of(stop), ease_out(progress(now, beat * push_ticks, push_ticks)))
  }

  at
}
