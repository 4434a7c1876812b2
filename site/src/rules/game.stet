// One attempt at a dish, which remembers every drop so that it can be undone or shown again.
import ./chain { Refusal, Way }
import ./dish { Dish, Trail, was_dropped }
import ./geometry { Point }
import ./words { Word }

pub data Drop { word: Word, at: Point }

// A drop, and what came of it.
pub data Move { drop: Drop, trails: List<Trail>, after: Dish }

pub type Game { pub readonly start: Dish, pub readonly way: Way, pub readonly moves: List<Move> }
  // A solved dish is left alone, so only the last move can be a winning one.
  claim every i in 1..@moves.size { not @moves[i - 1].after.is_solved() }
  // Each move is what its drop did to the dish that the one before it left.
  claim every i, move in @moves {
    follows(if i == 0 { @start } else { @moves[i - 1].after }, move)
  }
  // Nothing else goes into a move, so the same drops always make the same game.
  claim every i, move in @moves {
    move == outcome(if i == 0 { @start } else { @moves[i - 1].after }, move.drop)
  }
  claim @moves.is_empty() or not @start.is_solved()
  // Every word of a chain keeps the chain's rules, with today's list or else with the original one.
  claim @way == :free or every i, move in @moves {
    before = @moves[..i].map(earlier => earlier.drop.word.text)
    chain.may_follow(before, move.drop.word.text)
      or chain.follows_a_spent_letter(before, move.drop.word.text)
  }

pub fn Game.new(take start: Dish, way: Way = :free) -> Game { Game { start, way, moves: [] } }

// The dish as it was after this many moves.
pub fn Game.dish_after(self, count: Int) -> read Dish {
  require 0 <= count <= @moves.size

  if count == 0 { @start } else { @moves[count - 1].after }
}

pub fn Game.dish(self) -> read Dish {
  claim result == if @moves.last() is some(move) { move.after } else { @start }

  @dish_after(@moves.size)
}

pub fn Game.is_won(self) -> Bool { @dish().is_solved() }

pub fn Game.drops(self) -> List<Drop> { @moves.map(move => move.drop) }

pub fn Game.words(self) -> List<Text> { @moves.map(move => move.drop.word.text) }

// Why this word would break the chain. Free play refuses none.
pub fn Game.refusal(self, word: Word) -> Refusal? {
  claim (result is none) == (@way == :free or chain.may_follow(@words(), word.text))

  if @way == :free { none } else { chain.refusal(@words(), word.text) }
}

// The words to choose the next from, with the shortest first.
pub fn Game.choices(self) -> List<Text> {
  // They're just the words that it can drop.
  claim every text in result { words.all.has(text) }
  claim every word: Word {
    result.has(word.text) == (not @is_won() and @refusal(word) is none)
  }

  // There's always one, until it's won or has used the whole list.
  claim if @way == :chain and result.is_empty() {
    @is_won() or every text in words.all { @words().has(text) }
  }

  if @is_won() { return [] }

  // This sort equals `words.shortest_first`, but a proof can't tell that that has the same words.
  if @way == :free { words.all.sorted_by(text => text.size) } else { chain.choices(@words()) }
}

// The move that a drop would make, without making it.
pub fn Game.try_out(self, drop: Drop) -> Move? {
  claim (result is not none)
    == (drop.at.is_on_milk() and not @is_won() and @refusal(drop.word) is none)
  claim if result is some(move) { move.drop == drop and follows(@dish(), move) }

  if @is_won() or not drop.at.is_on_milk() or @refusal(drop.word) is not none { return none }
  outcome(@dish(), drop)
}

fn outcome(before: Dish, drop: Drop) -> Move {
  var after = copy before
  trails = after.drop(drop.word, drop.at)
  Move { drop, trails, after }
}

// The move is its word's doing: each letter has one push for each appearance, away from the place
// of the drop, and the rest stay put.
spec fn follows(before: Dish, move: Move) -> Bool {
  move.drop.at.is_on_milk()
    and was_dropped(before, move.drop.word, move.drop.at, move.trails, move.after)
}

// Returns false, and changes nothing, if the soap misses the milk, the dish is already solved or
// the word breaks the chain.
pub fn Game.play(edit self, drop: Drop) -> Bool {
  claim result == (drop.at.is_on_milk() and not old @is_won() and old @refusal(drop.word) is none)
  claim if result { @drops() == old @drops() + [drop] } else { identical(self, old self) }

  claim @start == old @start and @way == old @way and @moves[..old @moves.size] == old @moves
  claim if result { follows(old @dish(), @moves[@moves.size - 1]) }

  // The forecast is never wrong.
  claim if result { @moves.last() == old @try_out(drop) }

  @moves.push(@try_out(drop) else return false)
  true
}

// Plays a drop from a save, which may have been made before words were added to the list.
pub fn Game.play_saved(edit self, drop: Drop) -> Bool {
  claim result
    == (drop.at.is_on_milk()
      and not old @is_won()
      and (old @refusal(drop.word) is none
        or chain.follows_a_spent_letter(old @words(), drop.word.text)))
  claim if result { @drops() == old @drops() + [drop] } else { identical(self, old self) }
  claim @start == old @start and @way == old @way and @moves[..old @moves.size] == old @moves

  if @play(drop) { return true }
  if @is_won() or not drop.at.is_on_milk() { return false }
  if not chain.check_follows_a_spent_letter(@words(), drop.word.text) { return false }
  @moves.push(outcome(@dish(), drop))
  true
}

// Takes back the last drop, and returns it.
pub fn Game.undo(edit self) -> Drop? {
  claim result == old @drops().last()
  claim @start == old @start and @way == old @way
  claim @moves == (old @moves)[..max((old @moves).size - 1, 0)]

  @moves.pop()?.drop
}

// However a chain was played, undone or read from a save, it has no word twice.
pub proof fn no_word_is_used_twice(played: Game, first: Int, second: Int) {
  require played.way == :chain, 0 <= first < second < played.moves.size
  claim played.moves[first].drop.word.text != played.moves[second].drop.word.text
}

pub proof fn drops_decide_the_game(a: Game, b: Game, count: Int) {
  require a.start == b.start, 0 <= count <= a.moves.size, count <= b.moves.size
  require every i in 0..count { a.moves[i].drop == b.moves[i].drop }
  claim a.moves[..count] == b.moves[..count]

  if count > 0 { drops_decide_the_game(a, b, count - 1) }
}
