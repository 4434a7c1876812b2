// How the things that happen in a game move the dye. Nothing here depends on the clock or on
// chance, so the same drops always leave the same picture.
import math { pi, tau }
import ../rules/dish { Dish, Trail }
import ../rules/game { Move }
import ../rules/geometry { Point }
import ./dyes
import ./flow { Flow }
import ./marbling { Marbling }
import ./timeline { ease_in_out, ease_out, progress, push_ticks }
import ./vector { Vector }

const soap_radius = 125.0

// A moving letter lets go of a band of dye each time that it has gone this far.
const drip_gap = 50.0

// A band with no strength is clear milk, which keeps the colored ones apart.
data Band { radius: F64, strength: F64 = 0.0 }

const pool_bands = [
  Band { radius: 135.0, strength: 0.22 },
  Band { radius: 85.0 },
  Band { radius: 95.0, strength: 0.55 },
  Band { radius: 60.0 },
  Band { radius: 80.0, strength: 0.9 },
]

const trail_bands = [
  Band { radius: 34.0 },
  Band { radius: 66.0, strength: 0.92 },
  Band { radius: 32.0 },
  Band { radius: 62.0, strength: 0.55 },
]

// The dye that has seeped from the letters before anything is dropped.
pub fn first_dye(dish: Dish, spacing: F64) -> Marbling {
  var marbling = Marbling(spacing), flow = Flow.still()

  // A dish with few letters has wider pools, so that every picture starts with as much dye.
  scale = (11.0 / F64(dish.floaters.size)).sqrt()
  for band in pool_bands.map(it => Band { ..it, radius: it.radius * scale }) {
    for floater in dish.floaters {
      drip(edit marbling, Vector.of(floater.at), band, dyes.color_of(floater.letter, dish))
    }
  }

  for i, floater in dish.floaters {
    beside = Vector.of(floater.at) + Vector.at_angle(2.4 * F64(i), 60.0 * scale)
    flow.twirl(beside, 260.0 * scale, 0.22 * either_way(i))
  }

  for _ in 0..24 {
    marbling.drift(flow)
    marbling.smooth()
  }

  marbling
}

// Moves the dye through one tick of a move that started from the dish `before`.
pub fn stir(edit marbling: Marbling, before: Dish, move: Move, tick: Int) {
  var flow = Flow.still()
  bloom(edit marbling, edit flow, move, tick)
  for i, floater in before.floaters {
    shed(edit marbling, floater.at, move.trails[i], dyes.color_of(floater.letter, before), tick)
    tow(edit flow, floater.at, move.trails[i], tick)
    curl_wake(edit flow, floater.at, move.trails[i], either_way(i), tick)
  }

  if move.after.is_solved() { swirl_finale(edit flow, move, tick) }
  marbling.drift(flow)
  if tick % 5 == 0 { marbling.smooth() }
}

// The soap clears a patch of milk, which is ruffled into one petal for each letter of the word.
fn bloom(edit marbling: Marbling, edit flow: Flow, move: Move, tick: Int) {
  growth = gain(tick, 0, push_ticks)
  if growth == 0.0 { return }

  (soap, radius) = (Vector.of(move.drop.at), soap_radius * growth.sqrt())
  if tick % 9 == 0 {
    marbling.drip(soap, radius, if tick % 18 == 0 { dyes.suds } else { dyes.milk }, 1.0)
  } else {
    marbling.spread(soap, radius)
  }

  eddies = 2 * move.drop.word.text.size
  for i in 0..eddies {
    edge = soap + Vector.at_angle(tau * F64(i) / F64(eddies), soap_radius)
    flow.twirl(edge, 130.0, 1.6 * growth * either_way(i))
  }
}

// A moving letter trails dye.
fn shed(edit marbling: Marbling, start: Point, trail: Trail, color: Literal, tick: Int) {
  origin = position_at(tick - tick % push_ticks, start, trail)
  to = position_at(tick + 1, start, trail)
  count = drips_between(origin, to)
  if count > drips_between(origin, position_at(tick, start, trail)) {
    drip(edit marbling, to, trail_bands[count % trail_bands.size], color)
  }
}

// A moving letter drags the milk along between a pair of eddies.
fn tow(edit flow: Flow, start: Point, trail: Trail, tick: Int) {
  to = position_at(tick + 1, start, trail)
  step = to - position_at(tick, start, trail)
  if step.length() < 0.01 { return }

  side = Vector.at_angle(step.angle() + pi / 2.0, 70.0)
  flow.twirl(to + side, 210.0, step.length() / 150.0)
  flow.twirl(to - side, 210.0, -step.length() / 150.0)
}

// After a letter has passed, the milk behind it goes on turning for a while.
fn curl_wake(edit flow: Flow, start: Point, trail: Trail, way: F64, tick: Int) {
  var from = Vector.of(start)
  for beat, stop in trail.stops {
    to = Vector.of(stop)
    angle = gain(tick, beat * push_ticks + 12, 66) * (to - from).length() / 130.0
    if angle > 0.0 {
      flow.twirl(from.toward(to, 0.3), 330.0, angle * way * either_way(beat))
    }

    from = to
  }
}

// When the dish is solved, the ring lets go and winds the whole picture round itself.
fn swirl_finale(edit flow: Flow, move: Move, tick: Int) {
  (start, length) = (timeline.pushes_end(move), timeline.finale_ticks)
  done = ease_in_out(progress(F64(tick), start, length))
  part = ease_in_out(progress(F64(tick + 1), start, length)) - done
  if part > 0.0 {
    flow.twirl(Vector.of(move.after.ring.center), 1150.0, 2.8 * part)
  }
}

fn drip(edit marbling: Marbling, at: Vector, band: Band, color: Literal) {
  if band.strength == 0.0 {
    marbling.drip(at, band.radius, dyes.milk, 0.85)
  } else {
    marbling.drip(at, band.radius, color, band.strength)
  }
}

fn position_at(tick: Int, start: Point, trail: Trail) -> Vector {
  timeline.position(start, trail.stops, F64(tick))
}

fn drips_between(a: Vector, b: Vector) -> Int {
  ((b - a).length() / drip_gap).to_int_clamped(0, 100)
}

// The share of a slowing movement that falls in this tick.
fn gain(tick: Int, start: Int, length: Int) -> F64 {
  ease_out(progress(F64(tick + 1), start, length)) - ease_out(progress(F64(tick), start, length))
}

fn either_way(index: Int) -> F64 {
  if index % 2 == 0 { 1.0 } else { -1.0 }
}
