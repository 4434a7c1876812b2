// The target's letters have warm colors, and the strays have cool ones.
import ../rules/dish { Dish }

pub const milk: Literal = "#fcf8ee"
pub const suds: Literal = "#dfe3f5"

const warm: List<Literal> = [
  "#e0313f", "#ef9400", "#cf2a8c", "#f2641a", "#8f35ad", "#ee5d87", "#a82240", "#d9a400",
]

const cool: List<Literal> = [
  "#2257d6", "#069c84", "#149bdb", "#4636b8", "#4d9f2a", "#0a6a87", "#6d78ea", "#17754a",
]

// Like letters share a color, and no others do while a dish has at most eight of each kind.
pub fn color_of(letter: u8, dish: Dish) -> Literal {
  is_stray = dish.is_stray(letter)
  var kind = Set<u8>()
  for floater in dish.floaters {
    if floater.letter == letter { break }
    if dish.is_stray(floater.letter) == is_stray { kind.add(floater.letter) }
  }

  // Starting from a different color for each target keeps the pictures from all looking alike.
  index = (kind.size + dish.target.bytes.sum(byte => Int(byte))) % 8
  if is_stray { cool[index] } else { warm[index] }
}
