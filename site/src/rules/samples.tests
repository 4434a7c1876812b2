// Small dishes that are laid out by hand, for the tests of other files.
import ./dish { Dish, Floater }
import ./geometry { Coordinate, Point, Ring }
import ./words { Letter, Word }

pub const ring = Ring { center: geometry.middle, radius: 300 }

pub fn at(x: Coordinate, y: Coordinate) -> Point { Point { x, y } }

pub fn floater(letter: Letter, x: Coordinate, y: Coordinate) -> Floater {
  Floater { letter, at: at(x, y) }
}

pub fn word(text: Str) -> Word { words.find(text) else panic("{text} isn't in the list") }

pub fn dish_of(target: Str, floaters: [Floater]) -> Dish {
  Dish.checked(target, ring, floaters) else panic("the dish isn't fair")
}

// One O is outside the ring on the left, and the stray K is inside it at the bottom.
pub fn moo() -> Dish {
  dish_of("moo", [
    floater('m', 0, -200), floater('o', -450, 0), floater('o', 0, 0), floater('k', 0, 200),
  ])
}
