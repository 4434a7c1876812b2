import ./recipes
import ./samples { at, dish_of, floater, moo, ring, walled_in, word }

test "only the word's letters are pushed" {
  var dish = moo()
  trails = dish.drop(word("ski"), at(0, -300))
  expect trails.map(trail => trail.stops) == [[], [], [], [at(0, 435)]]
  expect dish.floaters.map(it => it.at) == [at(0, -200), at(-450, 0), at(0, 0), at(0, 435)]
}

test "a letter that appears twice is pushed twice" {
  var dish = moo()

  // The second push starts 735 from the soap, where the stride is 174.
  expect dish.drop(word("kick"), at(0, -300))[3].stops == [at(0, 435), at(0, 609)]
}

test "both of two like letters are pushed" {
  var dish = moo()
  trails = dish.drop(word("so"), at(-950, 0))
  expect trails.map(trail => trail.stops) == [[], [at(-215, 0)], [at(142, 0)], []]
}

test "the ring has to hold every repeat, and no stray" {
  var dish = moo()
  _ = dish.drop(word("ski"), at(0, -300))
  expect dish.held('m') == 1 and dish.held('o') == 1 and not dish.is_solved()
  _ = dish.drop(word("so"), at(-950, 0))
  expect dish.is_solved()

  var crowded = moo()
  _ = crowded.drop(word("so"), at(-950, 0))
  expect crowded.held('o') == 2 and crowded.held('k') == 1 and not crowded.is_solved()
}

test "an unfair or untidy dish is refused" {
  up = [floater('u', 0, 0), floater('p', 500, 0)]
  expect Dish.checked("up", ring, up + [floater('k', -500, 0)]) is not none

  // Every word with a Q has a U, and a second P couldn't be pushed without the first.
  expect Dish.checked("up", ring, up + [floater('q', -500, 0)]) is none
  expect Dish.checked("up", ring, up + [floater('p', -500, 0)]) is none
  expect Dish.checked("pup", ring, up) is none

  // These are on the ring's line, on top of the P, and over the rim.
  for x in [-300, 560, -900] {
    expect Dish.checked("up", ring, up + [floater('k', x, 0)]) is none
  }
}

// The claims let a letter stay put if it's hemmed in. This shows that in a new dish it isn't.
test "a pushed letter with room to move does move" (number: u8, choice: u16, x: i8, y: i8) {
  before = recipes.pour(recipes.DishNumber(Int(number) + 1))
  (chosen, soap) = (word(words.all[Int(choice) % words.all.size]), at(Int(x) * 5, Int(y) * 5))
  var after = copy before
  _ = after.drop(chosen, soap)
  for i, start in before.floaters {
    if not chosen.text.bytes.has(start.letter)
        or geometry.distance(start.at, geometry.middle) > 780.0 {
      continue
    }

    expect geometry.distance(after.floaters[i].at, soap) > geometry.distance(start.at, soap)
  }
}

test "the inside of the ring is measured from its own center" {
  aside = Ring { center: at(100, -200), radius: 300 }
  expect aside.holds(at(100, -200)) and aside.holds(at(399, -200)) and aside.holds(at(100, -499))
  expect not aside.holds(at(401, -200))
    and not aside.holds(at(320, 20))
    and not aside.holds(at(-100, 200))
}

test "a stray that has a word, but is hemmed in, doesn't count as one that can be pushed" {
  expect moo().can_move_every_stray() and not walled_in().can_move_every_stray()
}
