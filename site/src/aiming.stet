// Where the soap is being held, by a mouse, a finger or the arrow keys.
import ./rules/cross
import ./rules/game { Drop, Move }
import ./rules/geometry { Point }
import ./session
import ./soap

// This may be off the milk while a pointer is down, and letting go there drops nothing.
var chosen: Point? = none

// The pointer that's down on the dish. Any other is ignored until it lifts.
var pointer_id: Int? = none

live aim = @chosen else soap.hinted_place else session.game.start.ring.center

// What would happen if the word were dropped now.
pub live forecast = foresee()

fn foresee() -> Move? {
  if not session.have_letters_landed { return none }
  session.game.try_out(Drop { word: try soap.word, at: @aim })
}

// Puts the hint's word in the field, and holds the soap over its cross.
pub fn take_hint(hint: Drop) {
  soap.take_hint(hint)

  // A pointer that's down still decides where the word would land, if anywhere.
  @chosen = if @pointer_id is none { none } else { @chosen.map(at => snapped(at)) }
}

fn snapped(at: Point) -> Point { cross.snapped(at, soap.hinted_place else return at) }

pub fn press(id: Int, at: Point) {
  if @pointer_id is not none { return }
  @pointer_id = id
  @chosen = snapped(at)
}

pub fn move(id: Int, at: Point) {
  if (@pointer_id else id) == id { @chosen = snapped(at) }
}

pub fn lift(id: Int, at: Point) {
  if @pointer_id != id { return }
  @pointer_id = none
  @chosen = snapped(at)
  let_go()
}

pub fn cancel(id: Int) {
  if (@pointer_id else id) != id { return }
  @pointer_id = none
  @chosen = none
}

pub fn nudge(dx: F64, dy: F64) {
  moved = Point.nearest_to(F64(@aim.x) + dx, F64(@aim.y) + dy)
  @chosen = moved.kept_within(geometry.dish_radius)
}

pub fn let_go() { session.drop_at(@aim) }
