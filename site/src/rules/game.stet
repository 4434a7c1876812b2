// One attempt at a dish, which remembers every drop so that it can be undone or shown again.
import ./dish { Dish, Trail }
import ./geometry { Point }
import ./words { Word }

pub data Drop { word: Word, at: Point }

// A drop, and what came of it.
pub data Move { drop: Drop, trails: List<Trail>, after: Dish }

pub type Game { pub readonly start: Dish, pub readonly moves: List<Move> }
  // A solved dish is left alone, so only the last move can be a winning one.
  claim every i in 1..@moves.size { not @moves[i - 1].after.is_solved() }

pub fn Game.new(take start: Dish) -> Game { Game { start, moves: [] } }

// The dish as it was after this many moves.
pub fn Game.dish_after(self, count: Int) -> read Dish {
  require 0 <= count <= @moves.size

  if count == 0 { @start } else { @moves[count - 1].after }
}

pub fn Game.dish(self) -> read Dish { @dish_after(@moves.size) }

pub fn Game.is_won(self) -> Bool { @dish().is_solved() }

pub fn Game.drops(self) -> List<Drop> { @moves.map(move => move.drop) }

// The move that a drop would make, without making it.
pub fn Game.try_out(self, drop: Drop) -> Move? {
  claim if result is some(move) { move.drop == drop and follows(@dish(), move) }

  if @is_won() or not drop.at.is_on_milk() { return none }

  var after = copy @dish()
  trails = after.drop(drop.word, drop.at)
  Move { drop, trails, after }
}

// The move is its word's doing: each letter has one push for each appearance, and the rest stay
// put.
spec fn follows(before: Dish, move: Move) -> Bool {
  move.trails.size == before.floaters.size
    and move.after.floaters.size == before.floaters.size
    and every i, floater in before.floaters {
      pushes = move.drop.word.text.bytes.count(letter => letter == floater.letter)
      move.trails[i].stops.size == pushes and (pushes > 0 or move.after.floaters[i] == floater)
    }
}

// Returns false, and changes nothing, if the soap misses the milk or the dish is already solved.
pub fn Game.play(edit self, drop: Drop) -> Bool {
  claim result == (drop.at.is_on_milk() and not old @is_won())
  claim if result { @drops() == old @drops() + [drop] } else { identical(self, old self) }

  claim if result { follows(old @dish(), @moves[@moves.size - 1]) }

  // The forecast is never wrong.
  claim if result { @moves.last() == old @try_out(drop) }

  @moves.push(@try_out(drop) else return false)
  true
}

// Takes back the last drop, and returns it.
pub fn Game.undo(edit self) -> Drop? { @moves.pop()?.drop }

// The game that these drops make. It stops at the first one that can't be played.
pub fn replay(start: Dish, drops: [Drop]) -> Game {
  var game = Game(start)
  for drop in drops {
    if not game.play(drop) { break }
  }

  game
}
