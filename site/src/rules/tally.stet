// How a dish stands, and what a word would do to it, in the forms that the page shows.
import ./dish { Dish }
import ./words { appearances }

// A letter, and whether it's on the side of the ring where it belongs.
pub data Mark { letter: u8, is_done: Bool }

// The target's letters in order. Of two like letters, the first is ticked off first.
pub fn target_marks(dish: Dish) -> List<Mark> {
  List.filled_by(dish.target.size, i => {
    letter = dish.target[i]
    Mark { letter, is_done: dish.target.bytes[..i].count(it => it == letter) < dish.held(letter) }
  })
}

pub fn stray_marks(dish: Dish) -> List<Mark> {
  strays = dish.floaters.filter(it => dish.is_stray(it.letter)).sorted_by(it => it.letter)
  strays.map(it => Mark { letter: it.letter, is_done: not dish.ring.holds(it.at) })
}

pub fn capital(letter: u8) -> Text { "{Char(letter)}".upper_ascii() }

// Joins names as a sentence does, as in "A, B and C".
pub fn listed(names: [Text]) -> Text {
  last = names.last() else return ""
  if names.size == 1 { last } else { "{names[..names.size - 1].join(", ")} and {last}" }
}

// What's left to do, as in "Bring in O and N. Clear out U."
pub fn what_is_left(dish: Dish) -> Text {
  var sentences = List<Text>()
  for (verb, marks) in [("Bring in", target_marks(dish)), ("Clear out", stray_marks(dish))] {
    waiting = marks.filter(mark => not mark.is_done).map(mark => capital(mark.letter))
    if not waiting.is_empty() { sentences.push("{verb} {listed(waiting)}.") }
  }

  sentences.join(" ")
}

// The floating letters that a word pushes, each just once, in the word's order.
pub fn pushed_letters(word: Str, dish: Dish) -> List<u8> {
  var letters = List<u8>()
  for letter in word.bytes {
    if dish.has(letter) and not letters.has(letter) { letters.push(letter) }
  }

  letters
}

// As in "NEON pushes N twice, E and O."
pub fn what_it_pushes(word: Str, dish: Dish) -> Text {
  names =
    pushed_letters(word, dish).map(letter => capital(letter) + times(appearances(word, letter)))
  "{word.upper_ascii()} pushes {if names.is_empty() { "nothing in this dish" } else { listed(names) }}."
}

fn times(count: Int) -> Text {
  match count {
    1 => ""
    2 => " twice"
    3 => " three times"
    4 => " four times"
    else => " {count} times"
  }
}

pub fn verdict(drops: Int, par: Int?) -> Text {
  solved = "Solved in {drops.with_noun("drop", "drops")}"
  over = drops - (par else return "{solved}.")
  if over < 0 {
    return "{solved}, which is {-over} under par. You beat the hints!"
  }

  if over == 0 { "{solved}, which is right on par." } else { "{solved}, which is {over} over par." }
}
