import random
import ./game { Game }
import ./hints { solve }
import ./recipes { DishNumber }
import ./samples { after_careless_drops, all_but_xylophone, at, chain_of, drop_of, walled_in, word }

// This takes each hint as a player would, and gives up after a hundred.
fn follow_hints(take played: Game) -> Game {
  limit = played.moves.size + 100
  while hints.hint(played.dish(), :chain, played.words()) is some(drop) {
    expect played.play(drop) and played.moves.size <= limit
  }

  played
}

test "the hints solve each of the message's dishes in 15 drops at most, and that's its par" {
  set_time_limit(120s)
  dish = recipes.pour(DishNumber(each(1..=12)))
  played = follow_hints(Game(dish, :chain))
  expect played.is_won() and played.moves.size <= 15 and solve(dish, :chain) == played.drops()
}

test "the hints solve each of the first 100 dishes as a chain" {
  set_time_limit(120s)
  dish = recipes.pour(DishNumber(each(1..=100)))
  expect game.replay(dish, solve(dish, :chain) else [], way: :chain).is_won()
}

test "a hint is a long word if that's the only one, and any unused word once a letter has run out" {
  expect hint(chain_of(all_but_xylophone).dish(), all_but_xylophone)?.word.text == "xylophone"
  expect follow_hints(chain_of(all_but_xylophone + ["xylophone", "equinox"])).is_won()
}

test "the hints still solve a dish after the player's own chain" {
  set_time_limit(120s)
  seed = each(1..=20)
  var rng = random.new(seed), played = Game(after_careless_drops(seed), :chain)
  for _ in 0..rng.below(30) {
    text = rng.choice(chain.choices(played.words())) else panic("the list is longer than that")
    _ = played.play(drop_of(text))
  }

  expect follow_hints(played).is_won()
}

test "the hints solve a chain that has a letter walled in, or like letters in a heap" {
  set_time_limit(120s)
  expect solve(walled_in(), :chain) is not none

  // These are VOODOO, REFEREE, POSSESS and ASSESS.
  dish = recipes.pour(each(1262, 1687, 2886, 3206))
  heap = Drop { word: word(dish.target), at: at(-900, 300) }
  expect solve(game.replay(dish, List.filled(6, heap)).dish(), :chain) is not none
}

test "there's a hint until the whole list has been used" {
  set_time_limit(120s)
  var played = samples.long_chain(words.all.size - 3)
  played = follow_hints(played)
  expect played.moves.size == words.all.size and not played.is_won()
}
