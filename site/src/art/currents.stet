// How the things that happen in a game move the dye. Nothing here depends on the clock or on
// chance, so the same drops always leave the same picture.
import math { pi, tau }
import ../rules/dish { Dish, Trail }
import ../rules/game { Move }
import ../rules/geometry { Point }
import ./dyes
import ./marbling { Marbling }
import ./timeline { ease_in_out, ease_out, progress, push_ticks }
import ./vector { Vector }

const soap_radius = 125.0

// A moving letter lets go of a blot each time that it has gone this far.
const drip_gap = 42.0

// The dye that has seeped from the letters before anything is dropped.
pub fn first_dye(dish: Dish, spacing: F64) -> Marbling {
  var marbling = Marbling(spacing)
  for (radius, opacity) in [(135.0, 0.14), (85.0, 0.0), (95.0, 0.36), (60.0, 0.0), (80.0, 0.7)] {
    for floater in dish.floaters {
      drip(
        edit marbling,
        Vector.of(floater.at),
        radius,
        dyes.color_of(floater.letter, dish),
        opacity,
      )
    }
  }

  for _ in 0..12 {
    for i, floater in dish.floaters {
      beside = Vector.of(floater.at) + Vector.at_angle(2.4 * F64(i), 70.0)
      marbling.twirl(beside, 330.0, 0.26 * either_way(i))
    }

    marbling.smooth()
  }

  marbling
}

// Moves the dye through one tick of a move that started from the dish `before`.
pub fn stir(edit marbling: Marbling, before: Dish, move: Move, tick: Int) {
  bloom(edit marbling, move, tick)
  for i, floater in before.floaters {
    color = dyes.color_of(floater.letter, before)
    tow(edit marbling, floater.at, move.trails[i], color, tick)
    curl_wake(edit marbling, floater.at, move.trails[i], either_way(i), tick)
  }

  if move.after.is_solved() { swirl_finale(edit marbling, move, tick) }
  if tick % 3 == 0 { marbling.smooth() }
}

// The soap clears a patch of milk, which is ruffled into one petal for each letter of the word.
fn bloom(edit marbling: Marbling, move: Move, tick: Int) {
  growth = gain(tick, 0, push_ticks)
  if growth == 0.0 { return }

  soap = Vector.of(move.drop.at)
  if tick % 9 == 0 {
    marbling.drip(
      soap,
      soap_radius * growth.sqrt(),
      if tick % 18 == 0 { dyes.suds } else { dyes.milk },
      1.0,
    )
  } else {
    marbling.spread(soap, soap_radius * growth.sqrt())
  }

  eddies = 2 * move.drop.word.text.size
  for i in 0..eddies {
    edge = soap + Vector.at_angle(tau * F64(i) / F64(eddies), soap_radius)
    marbling.twirl(edge, 130.0, 1.6 * growth * either_way(i))
  }
}

// A moving letter drags the milk along between a pair of eddies, and sheds dye as it goes.
fn tow(edit marbling: Marbling, start: Point, trail: Trail, color: Literal, tick: Int) {
  beat = tick / push_ticks
  if beat >= trail.stops.size { return }

  from = timeline.position(start, trail.stops, F64(tick))
  to = timeline.position(start, trail.stops, F64(tick + 1))
  step = to - from
  if step.length() < 0.01 { return }

  side = Vector.at_angle(step.angle() + pi / 2.0, 70.0)
  marbling.twirl(to + side, 210.0, step.length() / 150.0)
  marbling.twirl(to - side, 210.0, -step.length() / 150.0)

  origin = timeline.position(start, trail.stops, F64(beat * push_ticks))
  count = drips_between(origin, to)
  if count > drips_between(origin, from) {
    (radius, opacity) = [(32.0, 0.0), (62.0, 0.92), (30.0, 0.0), (58.0, 0.55)][count % 4]
    drip(edit marbling, to, radius, color, opacity)
  }
}

// After a letter has passed, the milk behind it goes on turning for a while.
fn curl_wake(edit marbling: Marbling, start: Point, trail: Trail, way: F64, tick: Int) {
  var from = Vector.of(start)
  for beat, stop in trail.stops {
    to = Vector.of(stop)
    angle = gain(tick, beat * push_ticks + 12, 66) * (to - from).length() / 110.0
    if angle > 0.0 {
      marbling.twirl(from.toward(to, 0.3), 330.0, angle * way * either_way(beat))
    }

    from = to
  }
}

// When the dish is solved, the ring lets go and winds the whole picture round itself.
fn swirl_finale(edit marbling: Marbling, move: Move, tick: Int) {
  (start, length) = (timeline.pushes_end(move), timeline.finale_ticks)
  part = ease_in_out(progress(F64(tick + 1), start, length))
    - ease_in_out(progress(F64(tick), start, length))
  if part > 0.0 {
    marbling.twirl(Vector.of(move.after.ring.center), 1250.0, 2.4 * part)
  }
}

// An opacity of 0 stands for a blot of clear milk, which keeps the bands of color apart.
fn drip(edit marbling: Marbling, at: Vector, radius: F64, color: Literal, opacity: F64) {
  if opacity == 0.0 {
    marbling.drip(at, radius, dyes.milk, 0.85)
  } else {
    marbling.drip(at, radius, color, opacity)
  }
}

fn drips_between(a: Vector, b: Vector) -> Int {
  ((b - a).length() / drip_gap).to_int_clamped(0, 100)
}

// The share of a slowing movement that falls in this tick.
fn gain(tick: Int, start: Int, length: Int) -> F64 {
  ease_out(progress(F64(tick + 1), start, length)) - ease_out(progress(F64(tick), start, length))
}

fn either_way(index: Int) -> F64 {
  if index % 2 == 0 { 1.0 } else { -1.0 }
}
