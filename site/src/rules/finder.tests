import ./recipes
import ./samples { moo }

test "a whole word comes before the longer ones that it begins" {
  expect starting_with("milk") == ["milk", "milky", "milkshake"]
  expect starting_with("s").size == most_offered
}

test "a misspelled word gets the nearest ones, and nonsense gets none" {
  expect starting_with("milkk") == ["milk", "milky", "milkshake"]
  expect starting_with("") == [] and starting_with("7up") == [] and starting_with("é") == []
}

test "words for chosen letters have them all, and the tidiest come first" {
  found = pushing("ko".bytes, moo())
  expect found[..2] == ["oak", "book"]
  expect found.all(word => word.has('k') and word.has('o'))
  expect found.last()?.has('m') == true
  expect pushing("qzx".bytes, moo()) == []
}

test "each stray in the ring is offered a word that spares the target" {
  for number in 1..=40 {
    dish = recipes.pour(number)
    offered = to_try(dish)
    for floater in dish.floaters {
      if dish.is_stray(floater.letter) and dish.ring.holds(floater.at) {
        expect offered.any(
          word => word.bytes.has(floater.letter) and words.spares(word, dish.target)
        )
      }
    }
  }
}
