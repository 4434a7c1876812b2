import random
import ./game { Game }
import ./recipes
import ./samples { chain_of, drop_of, moo }

test "a whole word comes before the longer ones that it begins" {
  expect starting_with("milk", words.shortest_first) == ["milk", "milky", "milkshake"]
  expect starting_with("s", words.shortest_first).size == most_offered
}

test "a misspelled word gets the nearest ones, and nonsense gets none" {
  expect starting_with("milkk", words.shortest_first) == ["milk", "milky", "milkshake"]
  expect starting_with("", words.shortest_first) == []
    and starting_with("7up", words.shortest_first) == []
    and starting_with("é", words.shortest_first) == []
}

test "words for chosen letters have them all, and the tidiest come first" {
  found = pushing("ko".bytes, moo(), words.shortest_first)
  expect found[..2] == ["oak", "book"]
  expect found.all(word => word.has('k') and word.has('o'))
  expect found.last()?.has('m') == true
  expect pushing("qzx".bytes, moo(), words.shortest_first) == []
}

test "each stray in the ring is offered a word that spares the target" {
  for number in 1..=40 {
    dish = recipes.pour(number)
    offered = to_try(dish, words.shortest_first)
    for floater in dish.floaters {
      if dish.is_stray(floater.letter) and dish.ring.holds(floater.at) {
        expect offered.any(
          word => word.bytes.has(floater.letter) and words.spares(word, dish.target)
        )
      }
    }
  }
}

test "a chain isn't offered a word that it has used" {
  found = starting_with("da", chain_of(["dad"]).choices())
  expect found.has("dab") and not found.has("dad")
}

test "when no word can push a letter that has to move, there are still words to try" {
  played = chain_of(["fix"])
  expect to_try(played.dish(), played.choices()) == ["xenon", "xylem", "xylophone"]
  expect to_try(played.dish(), ["zip", "zap", "milk", "milkman"]) == ["milkman", "zip", "milk"]
}

test "a chain is only offered words that it can drop, and always has some to try" {
  set_time_limit(120s)
  number = each(1..=12)
  var rng = random.new(number), played = Game(recipes.pour(number), :chain)
  for _ in 0..40 {
    (dish, choices) = (played.dish(), played.choices())
    text = words.all[rng.below(words.all.size)]
    tries = to_try(dish, choices)
    for word in tries + starting_with(text, choices) + pushing(text.bytes[..1], dish, choices) {
      expect played.try_out(drop_of(word)) is not none
    }

    expect played.play(drop_of(rng.choice(tries) else panic("there's no word to try")))
    if played.is_won() { _ = played.undo() }
  }
}
