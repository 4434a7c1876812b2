// What the dish looks like just now. A game changes at once, and its scene catches up a tick at a
// time.
import ../rules/dish { Dish }
import ../rules/game { Game }
import ./currents
import ./marbling { Marbling }
import ./timeline

pub const fine_spacing = 15.0

pub type Scene {
  pub readonly marbling: Marbling,
  // How many of the game's moves have played out, and how many ticks of the next.
  pub readonly moves_shown: Int = 0,
  pub readonly tick: Int = 0,
  // The dye as it was when each move began, for undoing.
  earlier: List<Frozen<Marbling>> = [],
}

pub fn Scene.new(dish: Dish) -> Scene { Scene { marbling: currents.first_dye(dish, fine_spacing) } }

pub fn Scene.is_still(self, game: Game) -> Bool { @moves_shown >= game.moves.size }

// How many moves have got their letters to where they're going, though the dye may still be moving.
pub fn Scene.moves_landed(self, game: Game) -> Int {
  move = game.moves.get(@moves_shown) else return game.moves.size
  if @tick >= timeline.pushes_end(move) { @moves_shown + 1 } else { @moves_shown }
}

pub fn Scene.step(edit self, game: Game) {
  move = game.moves.get(@moves_shown) else return
  if @tick == 0 { @earlier.push(Frozen.of(@marbling)) }
  currents.stir(edit @marbling, game.dish_after(@moves_shown), move, @tick)
  @tick += 1
  if @tick == timeline.end(move) {
    @moves_shown += 1
    @tick = 0
  }
}

// Goes back to just after this many moves. A scene that hasn't got that far is left as it is.
pub fn Scene.rewind(edit self, moves: Int) {
  kept = @earlier.get(moves) else return
  @marbling = kept.value
  @earlier.truncate(moves)
  @moves_shown = moves
  @tick = 0
}

// The dye that a game leaves once everything is still.
pub fn picture(game: Game, spacing: F64) -> Marbling {
  var marbling = currents.first_dye(game.start, spacing)
  for i in 0..game.moves.size { stir_by_move(edit marbling, game, i) }
  marbling
}

// Stirs the dye by one of the game's moves, from its first tick to its last.
pub fn stir_by_move(edit marbling: Marbling, game: Game, index: Int) {
  move = game.moves[index]
  for tick in 0..timeline.end(move) {
    currents.stir(edit marbling, game.dish_after(index), move, tick)
  }
}
