// Paints what floats on the milk: the ring, the letters and the ripples from the soap.
import browser
import math
import ../rules/dish { Dish }
import ../rules/game { Game, Move }
import ../rules/geometry { Ring }
import ./dyes
import ./milk_painter { trace_circle }
import ./timeline { ease_in_out, ease_out, progress, push_ticks }
import ./vector { Vector }

const letter_radius = F64(geometry.letter_radius)

pub const serif = "Georgia, 'Iowan Old Style', 'Liberation Serif', serif"

// This paints the game `now` ticks after its first `moves_drawn` moves. `seconds` rocks the
// letters.
pub fn paint_surface(
  pen: CanvasRenderingContext2D,
  game: Game,
  moves_drawn: Int,
  now: F64,
  seconds: F64,
) {
  dish = game.dish_after(moves_drawn)
  move: read Move? = game.moves.get(moves_drawn)
  finale = if move is some(playing) {
    finale_progress(playing, now)
  } else {
    F64(Int(dish.is_solved()))
  }

  paint_ring(pen, dish.ring, finale)
  if move is some(playing) { paint_ripples(pen, playing, now) }
  for i, floater in dish.floaters {
    afloat = if move is some(playing) {
      timeline.position(floater.at, playing.trails[i].stops, now)
    } else {
      Vector.of(floater.at)
    }

    pen.save()
    if dish.is_stray(floater.letter) {
      pen.global_alpha = 1.0 - finale
      pen.translate(afloat.x, afloat.y)
    } else {
      at = afloat.toward(place_in_word(i, dish), finale)
      pen.translate(at.x, at.y)
    }

    pen.rotate(0.11 * (1.0 - finale) * (seconds * 0.9 + 2.4 * F64(i)).sin())
    paint_letter(pen, floater.letter, dish)
    pen.restore()
  }
}

fn finale_progress(move: Move, now: F64) -> F64 {
  if not move.after.is_solved() { return 0.0 }
  ease_in_out(progress(now, timeline.pushes_end(move) + 10, timeline.finale_ticks - 20))
}

// A solved dish is signed with its word, along the bottom of the rim.
fn place_in_word(index: Int, dish: Dish) -> Vector {
  letter = dish.floaters[index].letter
  repeats_before = dish.floaters[..index].count(other => other.letter == letter)
  places = List.filled_by(dish.target.size, i => i).filter(i => dish.target[i] == letter)
  from_middle = F64(places[repeats_before]) - F64(dish.target.size - 1) / 2.0
  Vector.at_angle(math.pi / 2.0 - 0.155 * from_middle, 870.0)
}

// The ring is a loop of gold wire, which widens and fades once its work is done.
fn paint_ring(pen: CanvasRenderingContext2D, ring: Ring, finale: F64) {
  pen.save()
  pen.global_alpha = 1.0 - finale
  trace_circle(pen, Vector.of(ring.center), F64(ring.radius) + 160.0 * finale)
  for (width, color) in [(21.0, "#4a330a"), (13.0, "#d19e2e"), (5.0, "#fbe7ab")] {
    pen.line_width = width
    pen.stroke_style = color
    pen.stroke()
  }

  pen.restore()
}

// One ripple goes out for each beat of pushes.
fn paint_ripples(pen: CanvasRenderingContext2D, move: Move, now: F64) {
  pen.save()
  trace_circle(pen, Vector {}, F64(geometry.dish_radius))
  pen.clip()
  for beat in 0..timeline.beats(move) {
    part = progress(now, beat * push_ticks, push_ticks + 14)
    if part == 0.0 or part == 1.0 { continue }
    for i, hue in [320, 200, 60] {
      trace_circle(pen, Vector.of(move.drop.at), 30.0 + ease_out(part) * (900.0 - 30.0 * F64(i)))
      pen.line_width = 20
      pen.stroke_style = "hsl({hue} 80% 70% / {0.45 * (1.0 - part)})"
      pen.stroke()
    }
  }

  pen.restore()
}

// Paints a letter at the pen's origin. The target's letters are solid beads and the strays are pale
// tiles, so that nobody has to tell them apart by color.
fn paint_letter(pen: CanvasRenderingContext2D, letter: u8, dish: Dish) {
  (color, is_stray) = (dyes.color_of(letter, dish), dish.is_stray(letter))
  trace_outline(pen, is_stray, 4.0)
  pen.line_width = 15
  pen.stroke_style = "rgb(40 25 30 / 0.4)"
  pen.stroke()

  trace_outline(pen, is_stray, 0.0)
  pen.fill_style = if is_stray { "white" } else { color }
  pen.fill()
  pen.line_width = 7
  pen.stroke_style = if is_stray { color } else { "white" }
  pen.stroke()

  pen.font = "bold 74px {serif}"
  pen.text_align = :center
  pen.fill_style = if is_stray { color } else { "white" }
  pen.fill_text("{Char(letter)}".upper_ascii(), 0, 25)
}

fn trace_outline(pen: CanvasRenderingContext2D, is_stray: Bool, lowered: F64) {
  if is_stray {
    half = letter_radius - 11.0
    pen.begin_path()
    pen.round_rect(-half, lowered - half, 2.0 * half, 2.0 * half, 26.0)
  } else {
    trace_circle(pen, Vector { y: lowered }, letter_radius - 3.0)
  }
}
