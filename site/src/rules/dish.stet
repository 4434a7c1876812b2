// A dish of floating letters, what a drop does to it, and when it's solved.
import ./geometry { Point, Ring, are_apart, is_open_milk, squared_distance }
import ./push
import ./shapes { is_wholly_inside, is_wholly_outside }
import ./words { Letter, Word, appearances }

pub data Floater { letter: Letter, at: Point }

// Where a letter was after each of its pushes. It's empty for a letter that wasn't pushed.
pub data Trail { stops: List<Point> }

pub type Dish {
  pub readonly target: Text,
  pub readonly ring: Ring,
  pub readonly floaters: List<Floater>,
}
  // Every stray can be pushed by a word that spares the target.
  claim every floater in @floaters { is_fair(floater.letter, @target) }
  // The target's letters are all afloat, with none to spare.
  claim every letter in @target.bytes { afloat(@floaters, letter) == appearances(@target, letter) }
  // No letter leaves the dish, lies across the ring's line or hides another.
  claim every floater in @floaters { is_open_milk(floater.at, @ring) }
  claim every i, a in @floaters {
    every j, b in @floaters { i == j or are_apart(a.at, b.at) }
  }

// The same, for every spot that a letter covers, and in words that the code doesn't use.
pub proof fn letters_lie_clear(dish: Dish) {
  claim every floater in dish.floaters {
    shapes.is_in_dish(floater.at)
      and (is_wholly_inside(floater.at, dish.ring) or is_wholly_outside(floater.at, dish.ring))
  }

  claim every i, a in dish.floaters {
    every j, b in dish.floaters { i == j or not shapes.overlap(a.at, b.at) }
  }

  prove every floater in dish.floaters {
    shapes.is_in_dish(floater.at)
      and (is_wholly_inside(floater.at, dish.ring) or is_wholly_outside(floater.at, dish.ring))
  } by {
    shapes.open_milk_is_clear(floater.at, dish.ring)
  }

  prove every i, a in dish.floaters {
    every j, b in dish.floaters { i == j or not shapes.overlap(a.at, b.at) }
  } by {
    if i != j { shapes.apart_is_clear(a.at, b.at) }
  }
}

// Soap can be dropped on every side of a letter, even one that's against the rim.
pub proof fn there_is_milk_behind(dish: Dish, index: Int, soap: Point) {
  require 0 <= index < dish.floaters.size
  require shapes.squared_gap(dish.floaters[index].at, soap) < 150 * 150
  claim soap.is_on_milk()

  shapes.triangle(geometry.middle, dish.floaters[index].at, soap, 850, 150)
}

fn is_fair(letter: Letter, target: Str) -> Bool {
  appearances(target, letter) > 0 or words.can_be_cleared(letter, target)
}

fn afloat(floaters: [Floater], letter: u8) -> Int {
  floaters.count(floater => floater.letter == letter)
}

// This is the only way to make a dish. It returns none for one that would break a claim above.
pub fn Dish.checked(target: Str, ring: Ring, floaters: [Floater]) -> Dish? {
  claim if result is some(dish) {
    dish.target == target and dish.ring == ring and dish.floaters == floaters
  }

  if not floaters.all(floater => is_fair(floater.letter, target)) { return none }
  if target.bytes.any(letter => afloat(floaters, letter) != appearances(target, letter)) {
    return none
  }

  if not floaters.all(floater => is_open_milk(floater.at, ring)) { return none }
  if not are_all_apart(floaters) { return none }
  Dish { target, ring, floaters }
}

fn are_all_apart(floaters: [Floater]) -> Bool {
  claim result == every i, a in floaters {
    every j, b in floaters { i == j or are_apart(a.at, b.at) }
  }

  for i, a in floaters {
    for j, b in floaters {
      if i != j and not are_apart(a.at, b.at) { return false }
    }
  }

  true
}

pub fn Dish.has(self, letter: u8) -> Bool { afloat(@floaters, letter) > 0 }

pub fn Dish.is_stray(self, letter: u8) -> Bool { appearances(@target, letter) == 0 }

// How many of this letter are in the ring.
pub fn Dish.held(self, letter: u8) -> Int {
  @floaters.count(floater => floater.letter == letter and @ring.holds(floater.at))
}

pub fn Dish.is_solved(self) -> Bool {
  // The ring holds exactly the target's letters, counting repeats.
  claim result == every letter: u8 { @held(letter) == appearances(@target, letter) }

  // So nobody wins with a stray in the ring or a letter of the target outside it, and nobody who
  // has seen to both is refused.
  claim result
    == every floater in @floaters { @ring.holds(floater.at) != @is_stray(floater.letter) }

  @floaters.all(floater => @ring.holds(floater.at) != @is_stray(floater.letter))
}

// A win is what the player sees, whatever Ring.holds and is_stray say.
pub proof fn a_win_is_plain_to_see(dish: Dish) {
  claim dish.is_solved() == every floater in dish.floaters {
    if dish.target.bytes.has(floater.letter) {
      is_wholly_inside(floater.at, dish.ring)
    } else {
      is_wholly_outside(floater.at, dish.ring)
    }
  }

  claim every letter in dish.target.bytes {
    dish.floaters.count(floater => floater.letter == letter)
      == dish.target.bytes.count(other => other == letter)
  }

  prove every floater in dish.floaters {
    is_wholly_inside(floater.at, dish.ring) == dish.ring.holds(floater.at)
      and is_wholly_outside(floater.at, dish.ring) != dish.ring.holds(floater.at)
  } by {
    shapes.open_milk_is_clear(floater.at, dish.ring)
  }
}

// Drops a word on the milk, and returns a trail for each floater.
pub fn Dish.drop(edit self, word: Word, soap: Point) -> List<Trail> {
  claim @target == old @target and @ring == old @ring
  claim @floaters.size == old @floaters.size and result.size == @floaters.size

  // Each letter gets one push for each time that it appears in the word.
  claim every i, before in old @floaters {
    was_pushed(before, @floaters[i], result[i], appearances(word.text, before.letter), soap)
  }

  // A letter that isn't in the word doesn't move at all.
  claim every i, before in old @floaters {
    word.text.bytes.has(before.letter) or @floaters[i] == before
  }

  // No letter sits out a push that it has room for.
  claim every i, before in old @floaters {
    goes_by_pushes(before.at, result[i].stops, soap, @ring, in_the_way(i, old @floaters, @floaters))
  }

  claim was_dropped(old self, word, soap, result, self)

  spec start = @floaters
  var trails = List<Trail>()
  for i in 0..@floaters.size {
    invariant @floaters.size == start.size and trails.size == i
    invariant every k in i..start.size { @floaters[k] == start[k] }
    invariant every k in 0..i {
      was_pushed(start[k], @floaters[k], trails[k], appearances(word.text, start[k].letter), soap)
    }

    invariant every k in 0..i {
      goes_by_pushes(start[k].at, trails[k].stops, soap, @ring, in_the_way(k, start, @floaters))
    }

    spec earlier = @floaters
    trails.push(@drive(i, appearances(word.text, @floaters[i].letter), soap))
    prove in_the_way(i, earlier, earlier) == in_the_way(i, start, @floaters)
    prove every k in 0..i {
      in_the_way(k, start, earlier) == in_the_way(k, start, @floaters)
    }
  }

  trails
}

pub fn Dish.after(self, word: Word, soap: Point) -> Dish {
  claim any trails: List<Trail> { was_dropped(self, word, soap, trails, result) }

  var changed = copy self
  _trails = changed.drop(word, soap)
  prove was_dropped(self, word, soap, _trails, changed)
  changed
}

// Having a word isn't enough, since a stray could be hemmed in. So this tries each one for real.
pub fn Dish.can_move_every_stray(self) -> Bool {
  claim if result { strays_can_be_moved(self) }

  for i, stray in @floaters {
    invariant every k in 0..i {
      @target.bytes.has(@floaters[k].letter) or can_be_moved(self, k)
    }

    if not @is_stray(stray.letter) { continue }
    word = words.clearing(stray.letter, @target) else return false
    if @after(word, stray.at).floaters[i].at == stray.at { return false }
    prove moves_it_and_spares_the_target(self, i, word, stray.at)
  }

  true
}

// For each stray there's a drop that moves it, and leaves all the target's letters where they are.
pub spec fn strays_can_be_moved(dish: Dish) -> Bool {
  every i, floater in dish.floaters {
    dish.target.bytes.has(floater.letter) or can_be_moved(dish, i)
  }
}

spec fn can_be_moved(dish: Dish, index: Int) -> Bool {
  any word: Word {
    any soap: Point { moves_it_and_spares_the_target(dish, index, word, soap) }
  }
}

spec fn moves_it_and_spares_the_target(dish: Dish, index: Int, word: Word, soap: Point) -> Bool {
  after = dish.after(word, soap)
  soap.is_on_milk()
    and 0 <= index < dish.floaters.size
    and after.floaters.size == dish.floaters.size
    and every i, floater in dish.floaters {
      (i != index or after.floaters[i].at != floater.at)
        and (not dish.target.bytes.has(floater.letter) or after.floaters[i] == floater)
    }
}

// All that `drop` claims, for the claims of a game.
pub spec fn was_dropped(
  before: Dish,
  word: Word,
  soap: Point,
  trails: [Trail],
  after: Dish,
) -> Bool {
  after.target == before.target
    and after.ring == before.ring
    and after.floaters.size == before.floaters.size
    and trails.size == before.floaters.size
    and every i, floater in before.floaters {
      pushes = word.text.bytes.count(letter => letter == floater.letter)
      others = in_the_way(i, before.floaters, after.floaters)
      was_pushed(floater, after.floaters[i], trails[i], pushes, soap)
        and goes_by_pushes(floater.at, trails[i].stops, soap, before.ring, others)
    }
}

// The trail has a stop for each push and ends where the letter is now, and no push has brought the
// letter nearer to the soap.
spec fn was_pushed(
  before: Floater,
  after: Floater,
  trail: Trail,
  pushes: Int,
  soap: Point,
) -> Bool {
  trail.stops.size == pushes
    and after == Floater { ..before, at: trail.stops.last() else before.at }
    and flees(before.at, trail.stops, soap)
}

spec fn flees(start: Point, stops: [Point], soap: Point) -> Bool {
  every k, stop in stops {
    previous = if k == 0 { start } else { stops[k - 1] }
    squared_distance(stop, soap) >= squared_distance(previous, soap)
  }
}

spec fn goes_by_pushes(
  start: Point,
  stops: [Point],
  soap: Point,
  ring: Ring,
  others: [Point],
) -> Bool {
  every k, stop in stops {
    push.is_a_push(if k == 0 { start } else { stops[k - 1] }, stop, soap, ring, others)
  }
}

// The letters move in turn, so each finds those before it in their new places.
spec fn in_the_way(index: Int, before: [Floater], after: [Floater]) -> [Point] {
  require 0 <= index < before.size, after.size == before.size

  (after[..index] + before[index + 1..]).map(floater => floater.at)
}

fn Dish.drive(edit self, index: Int, pushes: Int, soap: Point) -> Trail {
  require 0 <= index < @floaters.size, pushes >= 0
  claim @target == old @target and @ring == old @ring and @floaters.size == old @floaters.size
  claim every i, before in old @floaters { i == index or @floaters[i] == before }
  claim was_pushed(old @floaters[index], @floaters[index], result, pushes, soap)
  claim goes_by_pushes(
    old @floaters[index].at,
    result.stops,
    soap,
    @ring,
    in_the_way(index, old @floaters, old @floaters),
  )

  var others = @floaters.map(floater => floater.at)
  start = others.remove(index)
  prove others == in_the_way(index, @floaters, @floaters)
  var at = start, stops = List<Point>()
  for done in 0..pushes {
    invariant stops.size == done and at == (stops.last() else start) and flees(start, stops, soap)
    invariant push.is_free(at, @ring, others) and goes_by_pushes(start, stops, soap, @ring, others)

    at = push.landing(at, soap, @ring, others)
    stops.push(at)
  }

  @floaters[index].at = at
  Trail { stops }
}
