// What's kept between visits. Only drops are saved, and they're played again by the rules when
// they're read, so nothing that's in storage can pass for a win that isn't one.
import json { Json }
import ./game { Drop, Game }
import ./geometry { Coordinate, Point }
import ./recipes { DishNumber }
import ./words

pub data SavedDrop { word: Text, x: Coordinate, y: Coordinate }
pub SavedDrop is Json

pub data Progress {
  current: DishNumber = 1,
  unfinished: Map<DishNumber, List<SavedDrop>> = Map(),
  best: Map<DishNumber, List<SavedDrop>> = Map(),
}

pub Progress is Json

fn saved(drop: Drop) -> SavedDrop {
  SavedDrop { word: drop.word.text, x: drop.at.x, y: drop.at.y }
}

fn restored(number: DishNumber, drops: [SavedDrop]) -> Game {
  var game = Game(recipes.pour(number))
  for drop in drops {
    word = words.find(drop.word) else break
    if not game.play(Drop { word, at: Point { x: drop.x, y: drop.y } }) { break }
  }

  game
}

// The game that these drops make, if they solve the dish.
pub fn winning_game(number: DishNumber, drops: [SavedDrop]) -> Game? {
  claim if result is some(won) { won.is_won() }

  if drops.is_empty() { return none }
  played = restored(number, drops)
  if played.is_won() { played } else { none }
}

pub fn Progress.best_game(self, number: DishNumber) -> Game? {
  winning_game(number, try @best.get(number))
}

// An unfinished attempt if there is one, or else the best win, or else a fresh dish.
pub fn Progress.game_to_open(self, number: DishNumber) -> Game {
  if @unfinished.get(number) is some(drops) { return restored(number, drops) }
  @best_game(number) else Game(recipes.pour(number))
}

// A win takes the place of the best one unless it took more drops.
pub fn Progress.record(edit self, number: DishNumber, played: Game) {
  // Nobody loses a picture by starting over, or by playing another dish.
  claim if not played.is_won() { identical(@best, old @best) }
  claim every other, drops in old @best { other == number or @best.get(other) == drops }

  @current = number
  drops = played.drops().map(saved)
  if drops.is_empty() or played.is_won() {
    _ = @unfinished.swap_remove(number)
  } else {
    @unfinished[number] = drops
  }

  if played.is_won() and drops.size <= (@best_game(number)?.moves.size else drops.size) {
    @best[number] = drops
  }
}

// The next dish that isn't solved. The message's dishes all come before the rest.
pub fn Progress.next_unsolved(self, after: DishNumber) -> DishNumber {
  count = recipes.message.size
  start = if after <= count { Int(after) } else { 0 }
  for step in 0..count {
    number = DishNumber((start + step) % count + 1)
    if @best_game(number) is none { return number }
  }

  var number = DishNumber(count + 1)
  while @best_game(number) is not none { number += 1 }
  number
}

// The message, once every one of its dishes is solved.
pub fn Progress.whole_message(self) -> Text? {
  if @next_unsolved(1) > recipes.message.size { "{recipes.message.join(" ")}." } else { none }
}

// The dishes after the message that have been started, and then one that hasn't.
pub fn Progress.extra_dishes(self) -> List<DishNumber> {
  var numbers = Set.of(@best.keys() + @unfinished.keys())
  var fresh = DishNumber(recipes.message.size + 1)
  while numbers.has(fresh) { fresh += 1 }
  numbers.add(fresh)
  numbers.add(@current)

  var extras = List<DishNumber>()
  for number in numbers {
    if number > recipes.message.size { extras.push(number) }
  }

  extras.sorted()
}
