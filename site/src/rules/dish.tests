import ./recipes
import ./samples { after_careless_drops, at, dish_of, floater, moo, ring, walled_in, word }

test "only the word's letters are pushed" {
  var dish = moo()
  trails = dish.drop(word("ski"), at(0, -300))
  expect trails.map(trail => trail.stops) == [[], [], [], [at(0, 435)]]
  expect dish.floaters.map(it => it.at) == [at(0, -200), at(-450, 0), at(0, 0), at(0, 435)]
}

test "a letter that appears twice is pushed twice" {
  var dish = moo()

  // The second push starts 735 from the soap, where the stride is 174.
  expect dish.drop(word("kick"), at(0, -300))[3].stops == [at(0, 435), at(0, 609)]
}

test "both of two like letters are pushed" {
  var dish = moo()
  trails = dish.drop(word("so"), at(-950, 0))
  expect trails.map(trail => trail.stops) == [[], [at(-215, 0)], [at(142, 0)], []]
}

test "the ring has to hold every repeat, and no stray" {
  var dish = moo()
  _ = dish.drop(word("ski"), at(0, -300))
  expect dish.held('m') == 1 and dish.held('o') == 1 and not dish.is_solved()
  _ = dish.drop(word("so"), at(-950, 0))
  expect dish.is_solved()

  var crowded = moo()
  _ = crowded.drop(word("so"), at(-950, 0))
  expect crowded.held('o') == 2 and crowded.held('k') == 1 and not crowded.is_solved()
}

test "an unfair or untidy dish is refused" {
  up = [floater('u', 0, 0), floater('p', 500, 0)]
  expect Dish.checked("up", ring, up + [floater('k', -500, 0)]) is not none

  // Every word with a Q has a U, and a second P couldn't be pushed without the first.
  expect Dish.checked("up", ring, up + [floater('q', -500, 0)]) is none
  expect Dish.checked("up", ring, up + [floater('p', -500, 0)]) is none
  expect Dish.checked("pup", ring, up) is none

  // These are on the ring's line, on top of the P, and over the rim.
  for x in [-300, 560, -900] {
    expect Dish.checked("up", ring, up + [floater('k', x, 0)]) is none
  }
}

// The claims let a letter stay put if it's hemmed in. This shows that in a new dish it isn't.
test "a pushed letter with room to move does move" (number: u8, choice: u16, x: i8, y: i8) {
  before = recipes.pour(recipes.DishNumber(Int(number) + 1))
  (chosen, soap) = (word(words.all[Int(choice) % words.all.size]), at(Int(x) * 5, Int(y) * 5))
  var after = copy before
  _ = after.drop(chosen, soap)
  for i, start in before.floaters {
    if not chosen.text.bytes.has(start.letter)
        or geometry.distance(start.at, geometry.middle) > 780.0 {
      continue
    }

    expect geometry.distance(after.floaters[i].at, soap) > geometry.distance(start.at, soap)
  }
}

test "the inside of the ring is measured from its own center" {
  aside = Ring { center: at(100, -200), radius: 300 }
  expect aside.holds(at(100, -200)) and aside.holds(at(399, -200)) and aside.holds(at(100, -499))
  expect not aside.holds(at(401, -200))
    and not aside.holds(at(320, 20))
    and not aside.holds(at(-100, 200))
}

test "a stray that has a word, but is hemmed in, doesn't count as one that can be pushed" {
  expect moo().can_move_every_stray() and not walled_in().can_move_every_stray()
}

// Whether the shortest word with this letter, dropped here, moves it by at least its own width.
fn is_freed(dish: Dish, index: Int, soap: Point) -> Bool {
  stuck = dish.floaters[index]
  text = words.shortest_first.first_where(it => it.bytes.has(stuck.letter)) else panic("no word")
  soap.is_on_milk()
    and geometry.distance(dish.after(word(text), soap).floaters[index].at, stuck.at) >= 124.0
}

// A place between a letter and the rim.
fn behind(letter: Point) -> Point {
  way = F64(letter.y).atan2(F64(letter.x))
  letter.moved_by(120.0 * way.cos(), 120.0 * way.sin())
}

test "after careless play, soap behind any letter at the rim frees it" {
  var hemmed_in = 0
  for seed in 0..300 {
    dish = after_careless_drops(seed)
    for i, it in dish.floaters {
      if geometry.distance(it.at, geometry.middle) > 700.0 {
        expect is_freed(dish, i, behind(it.at))
      }

      if not is_freed(dish, i, geometry.middle) { hemmed_in += 1 }
    }
  }

  // Otherwise the play wasn't careless enough to show anything.
  expect hemmed_in > 1000
}

const places: List<Point> =
  List.filled_by(21 * 21, i => at(i % 21 * 100 - 1000, i / 21 * 100 - 1000))

test "after careless play, every letter can be freed by some drop" (seed: Int) {
  dish = after_careless_drops(seed)
  for i in 0..dish.floaters.size { expect places.any(soap => is_freed(dish, i, soap)) }
}

test "a letter that's walled in even against soap behind it can still be freed" {
  dish = walled_in()
  expect dish.after(word("ask"), at(970, 0)).floaters[0] == dish.floaters[0]
  expect places.any(soap => is_freed(dish, 0, soap))
}
