// Small dishes that are laid out by hand, for the tests of other files.
import random
import ./chain { Way }
import ./dish { Dish, Floater }
import ./game { Drop, Game }
import ./geometry { Coordinate, Point, Ring }
import ./hints
import ./progress { Progress }
import ./recipes { DishNumber }
import ./words { Letter, Word }

pub const ring = Ring { center: geometry.middle, radius: 300 }

pub fn at(x: Coordinate, y: Coordinate) -> Point { Point { x, y } }

pub fn floater(letter: Letter, x: Coordinate, y: Coordinate) -> Floater {
  Floater { letter, at: at(x, y) }
}

pub fn word(text: Str) -> Word { words.find(text) else panic("{text} isn't in the list") }

pub fn dish_of(target: Str, floaters: [Floater]) -> Dish {
  Dish.checked(target, ring, floaters) else panic("the dish isn't fair")
}

// One O is outside the ring on the left, and the stray K is inside it at the bottom.
pub fn moo() -> Dish {
  dish_of("moo", [
    floater('m', 0, -200), floater('o', -450, 0), floater('o', 0, 0), floater('k', 0, 200),
  ])
}

// Where the tests drop each word in the first dish. GNU, DUO, BEE wins it, and so does the chain
// GRUNT, TOUR, REEF.
pub table place_for(text: Str) -> Point {
  "grunt" or "gnu" => at(700, -300)
  "tour" or "duo"  => at(500, 500)
  "reef" or "bee"  => at(-900, 300)
  else             => at(0, 0)
}

pub fn drop_of(text: Str) -> Drop { Drop { word: word(text), at: place_for(text) } }

// A chain in the first dish, as far as these words can be played.
pub fn chain_of(texts: [Text]) -> Game {
  game.replay(recipes.pour(1), texts.map(text => drop_of(text)), way: :chain)
}

// After this chain, XYLOPHONE is the only word that's left to begin with X.
pub const all_but_xylophone: List<Text> = ["fix", "xylem", "mix", "xenon", "nil", "lax"]

// The tightest corner that a search could find for a letter, here the stray K, in a full dish.
pub fn walled_in() -> Dish {
  floaters = [
    floater('k', 850, 0), floater('m', 495, 413), floater('o', 702, -300), floater('r', 779, 106),
    floater('n', 505, 0), floater('i', 703, 298), floater('n', 620, -484), floater('g', 450, -161),
    floater('b', 494, -413), floater('c', 312, 195), floater('d', 622, 484), floater('f', 450, 161),
    floater('h', 312, -195), floater('p', 779, -109), floater('w', 278, 0),
  ]
  Dish.checked("morning", Ring { center: at(279, 0), radius: 368 }, floaters)
    else panic("the dish isn't fair")
}

// One of the first 40 dishes, after up to 60 drops of any words. Most of them fall in one place,
// which crowds the letters against the far rim.
pub fn after_careless_drops(seed: Int) -> Dish {
  var rng = random.new(seed)
  var dish = recipes.pour(DishNumber(1 + rng.below(40)))
  favorite = anywhere(edit rng)
  for _ in 0..=rng.below(60) {
    soap = if rng.below(4) == 0 { anywhere(edit rng) } else { favorite }
    _ = dish.drop(word(words.all[rng.below(words.all.size)]), soap)
  }

  dish
}

fn anywhere(edit rng: random.Rng) -> Point {
  at(rng.below(2001) - 1000, rng.below(2001) - 1000).kept_within(1000)
}

// A chain in the first dish that's all dropped in the middle, which only drives letters outward.
pub fn long_chain(size: Int) -> Game {
  var played = chain_of([])
  while played.moves.size < size {
    expect played.play(Drop { word: word(chain.choices(played.words())[0]), at: at(0, 0) })
  }

  played
}

// The win that following every hint makes.
pub fn game_at_par(number: DishNumber, way: Way = :free) -> Game {
  dish = recipes.pour(number)
  game.replay(dish, hints.solve(dish, way) else panic("the dish wasn't solved"), way: way)
}

// The first dish is open, and it's the only one of the message's that hasn't been won.
pub fn all_but_the_first_won(way: Way) -> Progress {
  var kept = Progress {}
  for number in 2..=12 {
    kept.record(DishNumber(number), game_at_par(DishNumber(number), way: way))
  }

  Progress { ..kept, current: 1 }
}
