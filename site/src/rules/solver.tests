import ./game { Game }
import ./hints { solve }
import ./recipes
import ./samples { after_careless_drops, at, moo, walled_in, word }

test "following the hints solves a dish, in as many drops as its par" {
  dish = recipes.pour(6)
  var played = Game(dish)
  while hints.hint(played.dish(), :free, played.words()) is some(drop) {
    expect played.play(drop) and played.moves.size < 20
  }

  expect played.is_won()
  expect solve(dish, :free) == played.drops()
}

test "one word can clear a stray and fetch a letter at once" {
  expect solve(moo(), :free)?.size == 1
}

test "each of the first 100 dishes can be solved" {
  set_time_limit(120s)
  for number in 1..=100 {
    dish = recipes.pour(number)
    drops = solve(dish, :free) else panic("dish {number} wasn't solved")
    expect game.replay(dish, drops).is_won()
  }
}

// This takes each hint as a player would, and gives up after a hundred.
fn hints_solve(dish: Dish) -> Bool {
  var played = Game(dish)
  while hints.hint(played.dish(), :free, played.words()) is some(drop) {
    if not played.play(drop) or played.moves.size > 100 { return false }
  }

  played.is_won()
}

test "the hints still solve a dish after the player's own drops" (seed: Int) {
  set_time_limit(120s)
  expect hints_solve(after_careless_drops(seed))
}

test "the hints solve a dish that has a letter walled in" { expect hints_solve(walled_in()) }

test "the hints solve a dish whose like letters have been driven into a heap" {
  set_time_limit(120s)

  // These are VOODOO, REFEREE and POSSESS.
  dish = recipes.pour(each(1262, 1687, 2886))
  heap = Drop { word: word(dish.target), at: at(-900, 300) }
  expect hints_solve(game.replay(dish, List.filled(6, heap)).dish())
}

// ASSESS has four letters that can only be pushed together. No earlier dish takes as many hints.
test "a dish that takes many hints still has a par" {
  set_time_limit(120s)
  expect solve(recipes.pour(3206), :free)?.size == 31
}
