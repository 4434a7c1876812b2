// Hints, and the game that following them makes. Each way has a solver of its own, and this is the
// one place that chooses between them.
import ./chain { Way }
import ./chain_solver
import ./dish { Dish }
import ./game { Drop, Game }
import ./solver { Effect }

// Following the hints is given up after this many drops. A target with three or four like letters
// can take over 30.
const patience = 100

// In free play every drop has the same words to choose from, so they're worked out just once.
type Solver = free(List<Effect>) | chain

fn Solver.new(way: Way, dish: Dish) -> Solver {
  match way {
    :free => :free(solver.effects_on(dish))
    :chain => :chain
  }
}

fn Solver.hint(self, dish: Dish, earlier: [Text]) -> Drop? {
  match self {
    :free(effects) => solver.hint(dish, effects)
    :chain => chain_solver.hint(dish, earlier)
  }
}

// The drop to make after the earlier words, or none if the dish is solved or no word is left.
pub fn hint(dish: Dish, way: Way, earlier: [Text]) -> Drop? {
  Solver(way, dish).hint(dish, earlier)
}

// The drops that following every hint would make, or none if those don't solve the dish.
pub fn solve(dish: Dish, way: Way) -> List<Drop>? {
  adviser = Solver(way, dish)
  var game = Game(dish, way)
  for _ in 0..patience {
    if not game.play(try adviser.hint(game.dish(), game.words())) { return none }
    if game.is_won() { return game.drops() }
  }

  none
}
