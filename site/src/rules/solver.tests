import ./recipes
import ./samples { moo }

test "following the hints solves a dish, in as many drops as its par" {
  dish = recipes.pour(6)
  var played = Game(dish)
  while hint(played.dish()) is some(drop) { expect played.play(drop) and played.moves.size < 20 }
  expect played.is_won()
  expect solve(dish) == played.drops()
}

test "one word can clear a stray and fetch a letter at once" { expect solve(moo())?.size == 1 }

test "each of the first 100 dishes can be solved" {
  set_time_limit(120s)
  for number in 1..=100 {
    dish = recipes.pour(number)
    drops = solve(dish) else panic("dish {number} wasn't solved")
    expect game.replay(dish, drops).is_won()
  }
}
