// Looks a drop or two ahead, to find a hint for free play. It only proposes drops, which are then
// played by the same rules as anyone's.
import math { tau }
import ./dish { Dish, Floater }
import ./game { Drop }
import ./geometry { Point, distance }
import ./push
import ./words { Word, appearances }

// Longer words would set a par that few people could meet.
const longest_word = 5

// How many of the drops that look best on paper are tried for real.
const finalists = 24

// A drop that takes away less trouble than this is only marking time.
pub const least_progress = 40

// A word, with the pushes that it gives as pairs of a floater's index and a count.
pub data Effect { text: Text, pushes: List<(Int, Int)> }

// The drop that leaves the dish nearest to solved, or none if it's solved already.
pub fn hint(dish: Dish, effects: [Effect]) -> Drop? {
  if dish.is_solved() { return none }

  drop = try greedy_drop(dish, effects)
  if total_trouble(after(drop, dish)) <= total_trouble(dish) - least_progress { return drop }

  // Two like letters can be placed so that fetching one has to cost the other its place. Then the
  // best drop is the one that sets up the next.
  bold_drops(dish, effects).min_by(bold => trouble_after_reply(after(bold, dish), effects))
}

fn greedy_drop(dish: Dish, effects: [Effect]) -> Drop? {
  var ranked = places(dish).filter_map(soap => best_word_at(soap, dish, effects))
  ranked.sort_by(((estimate, _)) => estimate)
  ranked.truncate(finalists)
  ranked.map(((_, drop)) => drop).min_by(drop => total_trouble(after(drop, dish)))
}

// Drops that give a misplaced letter a hard push, whatever that does to the rest.
pub fn bold_drops(dish: Dish, effects: [Effect]) -> List<Drop> {
  var drops = List<Drop>()
  for i, floater in dish.floaters {
    moving_it = effects.filter(effect => effect.pushes.any(((index, _)) => index == i))
    for soap in places_around(floater, dish) {
      if best_word_at(soap, dish, moving_it) is some((_, drop)) { drops.push(drop) }
    }
  }

  drops
}

fn trouble_after_reply(dish: Dish, effects: [Effect]) -> Int {
  reply = greedy_drop(dish, effects) else return total_trouble(dish)
  min(total_trouble(dish), total_trouble(after(reply, dish)))
}

// Many words do the same to a dish, so this keeps just the shortest of each kind.
pub fn effects_on(dish: Dish) -> List<Effect> {
  var seen = Set<List<(Int, Int)>>(), effects = List<Effect>()
  for text in words.shortest_first {
    if text.size > longest_word { break }

    pushes = pushes_of(text, dish)
    if pushes.is_empty() or seen.has(pushes) { continue }
    seen.add(pushes)
    effects.push(Effect { text, pushes })
  }

  effects
}

pub fn pushes_of(text: Str, dish: Dish) -> List<(Int, Int)> {
  var pushes = List<(Int, Int)>()
  for i, floater in dish.floaters {
    count = appearances(text, floater.letter)
    if count > 0 { pushes.push((i, count)) }
  }

  pushes
}

// The places that are worth trying.
pub fn places(dish: Dish) -> List<Point> {
  grid + dish.floaters.flat_map(floater => places_around(floater, dish))
}

const grid: List<Point> = List
  .filled_by(100, i => Point { x: i % 10 * 200 - 900, y: i / 10 * 200 - 900 })
  .filter(place => place.is_on_milk())

// A circle of places close to a letter that has to move, and none for one that's where it belongs.
// They're all on the milk, since no letter floats that near the rim.
fn places_around(floater: Floater, dish: Dish) -> List<Point> {
  if trouble(floater, dish) == 0 { return [] }

  List.filled_by(8, step => {
    angle = F64(step) * tau / 8.0
    Point.nearest_to(
      F64(floater.at.x) + 120.0 * angle.cos(),
      F64(floater.at.y) + 120.0 * angle.sin(),
    )
  })
}

// The best word for this place and how much it would change the trouble, if nothing got in the way.
fn best_word_at(soap: Point, dish: Dish, effects: [Effect]) -> (Int, Drop)? {
  changes = dish.floaters.map(floater => changes_by_push_count(floater, soap, dish))
  var best: (Int, Int)? = none
  for index, effect in effects {
    estimate = effect.pushes.sum(((i, count)) => changes[i][count])
    if estimate < (best?.0 else Int.max_value()) { best = (estimate, index) }
  }

  (estimate, index) = try best
  (estimate, Drop { word: try words.find(effects[index].text), at: soap })
}

pub fn changes_by_push_count(floater: Floater, soap: Point, dish: Dish) -> List<Int> {
  var moved = floater, changes: List<Int> = [0]
  for _ in 0..longest_word {
    moved.at = push.straight_away(moved.at, soap)
    changes.push(trouble(moved, dish) - trouble(floater, dish))
  }

  changes
}

fn after(drop: Drop, dish: Dish) -> Dish { dish.after(drop.word, drop.at) }

pub fn total_trouble(dish: Dish) -> Int { dish.floaters.sum(floater => trouble(floater, dish)) }

// This is 0 for a letter on the right side of the ring, and grows with the way that it has to go.
fn trouble(floater: Floater, dish: Dish) -> Int {
  if dish.ring.holds(floater.at) != dish.is_stray(floater.letter) { return 0 }

  way = distance(floater.at, dish.ring.center) - F64(dish.ring.radius)
  120 + way.abs().to_int_clamped(0, 4000)
}
