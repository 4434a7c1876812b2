// Pours the dishes. A dish's number is its seed, so it's the same for everyone.
import math { tau }
import random { Rng }
import ./dish { Dish, Floater, strays_can_be_moved }
import ./geometry { Point, Ring, RingRadius }
import ./push
import ./words { Letter, Word }

pub type DishNumber = Int where it >= 1

// The targets of the first dishes, which read as a sentence. Later ones come from the word list.
pub const message: List<Text> = [
  "one", "drop", "will", "send", "every", "little",
  "color", "swirling", "across", "this", "sleeping", "moon",
]

// The page won't build if one of these can't be dropped.
const message_words: List<Word> = message.map(listed)

fn listed(text: Text) -> Word { words.find(text) else panic("{text} isn't in the word list") }

const most_strays = 8

pub fn pour(number: DishNumber) -> Dish {
  claim not result.is_solved() and strays_can_be_moved(result)

  // Every dish's target is a word that can be dropped.
  claim words.find(result.target) is not none

  var rng = random.new(number)
  loop {
    target = message_words.get(number - 1) else any_target(edit rng)
    stray_count = min(2 + number / 2, most_strays)
    dish = scatter(target.text, stray_count, is_centered: number <= 2, edit rng) else continue
    if not dish.is_solved() and dish.can_move_every_stray() { return dish }
  }
}

fn any_target(edit rng: Rng) -> Word {
  // Starting from `all`, and not from `original`, lets the proofs know that `listed` won't panic.
  fitting = words.all.filter(word => 5 <= word.size <= 7 and words.is_original(word))
  listed(rng.choice(fitting) else panic("the list has such words"))
}

// Returns none if there are too few fair strays, or if the letters didn't find room.
fn scatter(target: Str, stray_count: Int, is_centered: Bool, edit rng: Rng) -> Dish? {
  claim if result is some(dish) { dish.target == target }

  strays = try choose_strays(target, stray_count, edit rng)
  ring = choose_ring(target, is_centered, edit rng)
  var floaters = List<Floater>()

  // Most strays start in the ring. The rest lie in wait outside, for a careless word to push in.
  for i, letter in strays {
    floaters.push(try float(letter, ring, is_inside: i % 3 != 2, floaters, edit rng))
  }

  for byte in target.bytes {
    floaters.push(try float(try Letter.of(byte), ring, is_inside: false, floaters, edit rng))
  }

  Dish.checked(target, ring, floaters)
}

fn choose_strays(target: Str, count: Int, edit rng: Rng) -> List<Letter>? {
  var alphabet = "abcdefghijklmnopqrstuvwxyz".bytes.filter_map(byte => Letter.of(byte))
  rng.shuffle(edit alphabet)

  var strays = List<Letter>()
  for letter in alphabet {
    if not target.bytes.has(letter) and words.can_be_cleared(letter, target) { strays.push(letter) }
    if strays.size == count { return strays }
  }

  none
}

fn choose_ring(target: Str, is_centered: Bool, edit rng: Rng) -> Ring {
  radius = RingRadius(min(270 + 14 * target.size, 400))
  Ring {
    center: if is_centered { geometry.middle } else { near(geometry.middle, 280, edit rng) },
    radius,
  }
}

// Of a few free places this takes the loneliest, so that the letters spread over the whole dish.
fn float(
  letter: Letter,
  ring: Ring,
  is_inside: Bool,
  placed: [Floater],
  edit rng: Rng,
) -> Floater? {
  others = placed.map(floater => floater.at)
  (center, reach) = if is_inside { (ring.center, Int(ring.radius)) } else { (geometry.middle, 740) }
  var places = List<Point>()
  for _ in 0..24 {
    at = near(center, reach, edit rng)
    if ring.holds(at) == is_inside and push.is_free(at, ring, others) { places.push(at) }
  }

  Floater { letter, at: try places.max_by(at => elbow_room(at, others)) }
}

fn elbow_room(at: Point, others: [Point]) -> Int {
  others.map(other => geometry.squared_distance(at, other)).min() else 0
}

// Any point within `reach` of the center, each as likely as the others.
fn near(center: Point, reach: Int, edit rng: Rng) -> Point {
  (gap, angle) = (F64(reach) * rng.float().sqrt(), tau * rng.float())
  Point.nearest_to(F64(center.x) + gap * angle.cos(), F64(center.y) + gap * angle.sin())
}
