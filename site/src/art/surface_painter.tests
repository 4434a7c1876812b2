import ../rules/recipes

test "a solved dish's letters read as its target from left to right, repeats and all" {
  dish = recipes.pour(6)
  var placed = List<(Int, u8)>()
  for i, floater in dish.floaters {
    if not dish.is_stray(floater.letter) {
      placed.push((place_in_word(i, dish).x.to_int_clamped(), floater.letter))
    }
  }

  expect placed.sorted().map(((_, letter)) => letter) == "little".bytes
}
