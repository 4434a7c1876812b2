// What's kept between visits. Only drops are saved, and they're played again by the rules when
// they're read, so nothing that's in storage can pass for a win that isn't one.
import json { Json }
import ./chain { Way }
import ./game { Drop, Game }
import ./geometry { Coordinate, Point }
import ./recipes { DishNumber }
import ./words

pub data SavedDrop { word: Text, x: Coordinate, y: Coordinate }
pub SavedDrop is Json

// Each way has one of these. Which way that is isn't saved in it, so an altered save can't have its
// chains read by the rules of free play.
pub data Progress {
  current: DishNumber = 1,
  unfinished: Map<DishNumber, List<SavedDrop>> = Map(),
  best: Map<DishNumber, List<SavedDrop>> = Map(),
}

pub Progress is Json

fn saved(drop: Drop) -> SavedDrop {
  SavedDrop { word: drop.word.text, x: drop.at.x, y: drop.at.y }
}

spec fn is_saved_as(drop: Drop, kept: SavedDrop) -> Bool {
  kept.word == drop.word.text and kept.x == drop.at.x and kept.y == drop.at.y
}

// The game is these drops played in order, as far as they can be.
spec fn is_read_from(played: Game, drops: [SavedDrop]) -> Bool {
  played.moves.size <= drops.size
    and (every i, move in played.moves { is_saved_as(move.drop, drops[i]) })
    and if drops.get(played.moves.size) is some(next) {
      played.is_won()
        or not words.all.has(next.word)
        or (played.way == :chain
          and chain.refusal(played.words(), next.word) is not none
          and not chain.follows_a_spent_letter(played.words(), next.word))
        or not Point { x: next.x, y: next.y }.is_on_milk()
    }
}

// Whatever was played on a dish reads back as the very same game.
proof fn reads_back(played: Game, drops: [SavedDrop], again: Game) {
  require played.start == again.start, played.way == again.way, is_read_from(again, drops)
  require drops.size == played.moves.size,
    every i, move in played.moves { is_saved_as(move.drop, drops[i]) }
  claim again == played

  game.drops_decide_the_game(again, played, again.moves.size)
}

fn restored(number: DishNumber, way: Way, drops: [SavedDrop]) -> Game {
  claim result.start == recipes.pour(number) and result.way == way and is_read_from(result, drops)

  var game = Game(recipes.pour(number), way)
  for done, drop in drops {
    invariant game.start == recipes.pour(number) and game.way == way and game.moves.size == done
    invariant every i, move in game.moves { is_saved_as(move.drop, drops[i]) }

    word = words.find(drop.word) else break
    if not game.play_saved(Drop { word, at: Point { x: drop.x, y: drop.y } }) { break }
  }

  game
}

// The game that these drops make, if they solve the dish.
pub fn winning_game(number: DishNumber, way: Way, drops: [SavedDrop]) -> Game? {
  claim if result is some(won) {
    won.is_won()
      and won.start == recipes.pour(number)
      and won.way == way
      and is_read_from(won, drops)
  }

  if drops.is_empty() { return none }
  played = restored(number, way, drops)
  if played.is_won() { played } else { none }
}

pub fn Progress.best_game(self, number: DishNumber, way: Way) -> Game? {
  winning_game(number, way, try @best.get(number))
}

// An unfinished attempt if there is one, or else the best win, or else a fresh dish.
pub fn Progress.game_to_open(self, number: DishNumber, way: Way) -> Game {
  if @unfinished.get(number) is some(drops) { return restored(number, way, drops) }
  @best_game(number, way) else Game(recipes.pour(number), way)
}

// A win takes the place of the best one unless it took more drops.
pub fn Progress.record(edit self, number: DishNumber, played: Game) {
  // Nobody loses a picture by starting over, or by playing another dish.
  claim if not played.is_won() { identical(@best, old @best) }
  claim every other, drops in old @best { other == number or @best.get(other) == drops }

  // No other dish gains a win, or has its attempt changed.
  claim every other: DishNumber {
    other == number
      or (@best.get(other) == old @best.get(other)
        and @unfinished.get(other) == old @unfinished.get(other))
  }

  // A win is kept, unless there's a shorter one, which it never replaces.
  spec is_this_dish = played.start == recipes.pour(number)
  spec has_shorter =
    old @best_game(number, played.way) is some(best) and best.moves.size < played.moves.size
  claim if has_shorter { identical(@best, old @best) }
  claim if is_this_dish and played.is_won() and not has_shorter {
    @best_game(number, played.way) == played
  }

  // An attempt is opened just as it was left.
  claim if is_this_dish and not played.is_won() and not played.moves.is_empty() {
    @game_to_open(number, played.way) == played
  }

  claim if played.is_won() or played.moves.is_empty() { not @unfinished.has(number) }
  claim @current == number

  @current = number
  drops = played.drops().map(saved)
  proof if restored(number, played.way, drops) returns again and played.start == again.start {
    reads_back(played, drops, again)
  }

  if drops.is_empty() or played.is_won() {
    _ = @unfinished.swap_remove(number)
  } else {
    @unfinished[number] = drops
  }

  if played.is_won()
      and drops.size <= (@best_game(number, played.way)?.moves.size else drops.size) {
    @best[number] = drops
  }
}

// Forgets the dish's attempt if it's this game. Any other attempt is another tab's work.
pub fn Progress.give_up(edit self, number: DishNumber, played: Game) {
  claim identical(@best, old @best) and @current == number
  claim every other: DishNumber {
    is_given_up = other == number and old @game_to_open(number, played.way) == played
    @unfinished.get(other) == if is_given_up { none } else { old @unfinished.get(other) }
  }

  if @game_to_open(number, played.way) == played { _ = @unfinished.swap_remove(number) }
  @current = number
}

// Saves an attempt that was given up. A win isn't recorded again, since it could displace a tie.
pub fn Progress.bring_back(edit self, number: DishNumber, played: Game) {
  // No win changes, and no attempt is lost, even one that another tab has just begun.
  claim identical(@best, old @best)
  claim every other, drops in old @unfinished { @unfinished.get(other) == drops }

  // Only this dish can gain an attempt, and a win doesn't become one.
  claim every other, _ in @unfinished { other == number or (old @unfinished).has(other) }
  claim if played.is_won() { identical(self, old self) }

  spec is_attempt =
    played.start == recipes.pour(number) and not played.is_won() and not played.moves.is_empty()
  claim if is_attempt and not old @unfinished.has(number) {
    @game_to_open(number, played.way) == played
  }

  if not played.is_won() and not @unfinished.has(number) { @record(number, played) }
}

// The next dish that isn't solved. The message's dishes all come before the rest.
pub fn Progress.next_unsolved(self, after: DishNumber, way: Way) -> DishNumber {
  claim @best_game(result, way) is none
  claim result <= 12 or every number in 1..=12 { @best_game(number, way) is not none }

  count = recipes.message.size
  start = if after <= count { Int(after) } else { 0 }
  for step in 0..count {
    invariant every passed in 1..=12 {
      if start < passed <= start + step or passed + 12 <= start + step {
        @best_game(passed, way) is not none
      }
    }

    number = DishNumber((start + step) % count + 1)
    if @best_game(number, way) is none { return number }
  }

  var number = DishNumber(count + 1)
  while @best_game(number, way) is not none { number += 1 }
  number
}

// The message, once every one of its dishes is solved.
pub fn Progress.whole_message(self, way: Way) -> Text? {
  claim (result is not none) == every number in 1..=12 { @best_game(number, way) is not none }

  if @next_unsolved(1, way) > recipes.message.size { "{recipes.message.join(" ")}." } else { none }
}

// The dishes after the message that have been started, and then one that hasn't.
pub fn Progress.extra_dishes(self) -> List<DishNumber> {
  var numbers = Set.of(@best.keys() + @unfinished.keys())
  var fresh = DishNumber(recipes.message.size + 1)
  while numbers.has(fresh) { fresh += 1 }
  numbers.add(fresh)
  numbers.add(@current)

  var extras = List<DishNumber>()
  for number in numbers {
    if number > recipes.message.size { extras.push(number) }
  }

  extras.sorted()
}
