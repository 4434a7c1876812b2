import ../rules/recipes

test "two letters share a color only if they're alike" {
  for number in 1..=40 {
    dish = recipes.pour(number)
    for a in dish.floaters {
      for b in dish.floaters {
        expect (color_of(a.letter, dish) == color_of(b.letter, dish)) == (a.letter == b.letter)
      }
    }
  }
}
