// The animation's clock, which says how fast the scene catches up with the game.
import ./art/timeline
import ./session

// How far the clock has got toward the scene's next tick, from 0 to 1.
pub var between_ticks = 0.0

// With reduced motion, how long the scene has waited to show its next move.
var seconds_at_rest = 0.0

pub fn watch_again() {
  @seconds_at_rest = 0.0
  session.watch_again()
}

pub fn let_time_pass(seconds: F64) {
  if session.shown.is_still() { return }

  // A scene that has fallen behind the game hurries.
  moves_behind = session.game.moves.size - session.moves_shown
  speed = if session.shown.mode == :watching { 1 } else { min(2 * moves_behind - 1, 5) }
  @between_ticks += seconds * timeline.ticks_a_second * F64(speed)
  while @between_ticks >= 1.0 {
    session.step_scene()
    @between_ticks -= 1.0
  }
}

// For someone who has asked for less motion, a move happens all at once. If they're watching a game
// again, it rests for a second first.
pub fn skip_a_move(seconds: F64) {
  if session.shown.is_still() { return }

  @seconds_at_rest += seconds
  if session.shown.mode == :watching and @seconds_at_rest < 1.0 { return }
  @seconds_at_rest = 0.0

  before = session.moves_shown
  while session.moves_shown == before { session.step_scene() }
}
