// The state of the game that's being played, and everything that a player can do to it.
import ./art/scene { Scene }
import ./art/timeline
import ./rules/game { Drop, Game }
import ./rules/geometry { Point }
import ./rules/recipes { DishNumber }
import ./soap

pub var number: DishNumber = 1
pub var game = Game(recipes.pour(@number))
pub var scene = Scene(@game.start)

// How far the clock has got toward the scene's next tick, from 0 to 1.
pub var between_ticks = 0.0

// This goes up whenever the dye changes, which is how its canvas knows to paint it again.
pub var dye_version = 0

// The dish as the player sees it. The panel follows this, so that it never runs ahead of the milk.
live moves_landed = @scene.moves_landed(@game)
pub live seen_dish = copy @game.dish_after(@moves_landed)

pub fn drop_at(at: Point) {
  word = soap.word else return
  if @game.play(Drop { word, at }) { soap.clear() }
}

// The word goes back in the field, ready to be dropped somewhere better.
pub fn undo() {
  undone = @game.undo() else return
  rewind(@game.moves.size)
  soap.clear()
  soap.pick(undone.word.text)
}

pub fn start_over() {
  @game = Game(@game.start)
  rewind(0)
  soap.clear()
}

fn rewind(moves: Int) {
  @scene.rewind(moves)
  @dye_version += 1
}

pub fn let_time_pass(seconds: F64) {
  if @scene.is_still(@game) { return }

  @between_ticks += seconds * timeline.ticks_a_second
  while @between_ticks >= 1.0 {
    @scene.step(@game)
    @between_ticks -= 1.0
  }

  @dye_version += 1
}
