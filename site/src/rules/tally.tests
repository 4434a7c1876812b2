import ./samples { at, moo, word }

test "one O in the ring ticks off one of the target's two" {
  expect target_marks(moo()).map(mark => mark.is_done) == [true, true, false]
  expect stray_marks(moo()) == [Mark { letter: 'k', is_done: false }]
}

test "what's left to do follows the drops" {
  var dish = moo()
  expect what_is_left(dish) == "Bring in O. Clear out K."
  _ = dish.drop(word("ski"), at(0, -300))
  expect what_is_left(dish) == "Bring in O."
  _ = dish.drop(word("so"), at(-950, 0))
  expect what_is_left(dish) == ""
}

test "a word is described by the floating letters that it has" {
  expect what_it_pushes("kimono", moo()) == "KIMONO pushes K, M and O twice."
  expect what_it_pushes("voodoo", moo()) == "VOODOO pushes O four times."
  expect what_it_pushes("tea", moo()) == "TEA pushes nothing in this dish."
}

test "a win is measured against par, once that's known" {
  expect verdict(1, 3) == "Solved in 1 drop, which is 2 under par. You beat the hints!"
  expect verdict(3, 3) == "Solved in 3 drops, which is right on par."
  expect verdict(7, 3) == "Solved in 7 drops, which is 4 over par."
  expect verdict(7, none) == "Solved in 7 drops."
}
