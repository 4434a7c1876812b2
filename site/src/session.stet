// The dish that's open, and everything that a player can do to it.
import ./art/timeline
import ./rules/chain { Way }
import ./rules/game { Drop }
import ./rules/geometry { Point }
import ./rules/recipes { DishNumber }
import ./saving
import ./showing { Showing }
import ./soap
import ./speaker

// The saved way is only read as the page opens, so another tab's switch doesn't switch this one.
pub var way = saving.last_way
pub live progress = saving.kept(@way)

pub var number = @progress.current
pub live best = @progress.best_game(@number, @way)
pub live has_saved_attempt = @progress.unfinished.has(@number)

// This changes at every tick of a move, so a view reads just the live values below.
pub var shown = Showing(@progress.game_to_open(@number, @way))

// The dye is slow to paint, so its canvas is painted again only when this has gone up.
pub var dye_version = 0

// Every change to what's shown goes through here.
fn change(make_change: fn(edit Showing)) {
  make_change(edit @shown)
  @dye_version += 1
}

pub live game = @shown.game
pub live is_seeing_best = @shown.is_seeing_best
pub live game_set_aside = copy @shown.set_aside?.game
pub live moves_shown = @shown.scene.moves_shown

// The dish as the player sees it. The panel follows this, so that it never runs ahead of the milk.
live moves_landed = @shown.moves_landed()
pub live have_letters_landed = @moves_landed == @game.moves.size
pub live seen_dish = copy @game.dish_after(@moves_landed)
pub live shows_victory = (@shown.mode is :revisiting | :watching) or @seen_dish.is_solved()

pub live next_letter = if @way == :chain { chain.next_letter(@game.words()) } else { none }

// Why the word in the field can't be dropped, though it's in the list.
pub live refusal = if soap.word is some(word) { @game.refusal(word) } else { none }
pub live is_armed = soap.word is not none and @refusal is none

// Recording a win keeps it only if it's recorded under the number of the dish that it was won on,
// and in the way that's on.
tested claim @game.start == recipes.pour(@number) and @game.way == @way

// Saving this game replaces the dish's saved attempt, so that has to be the one that's being
// played. A win takes no drops, so looking at one saves nothing.
tested claim if @is_seeing_best {
  @game.is_won()
} else if @has_saved_attempt {
  @game == @progress.game_to_open(@number, @way)
}

// Another tab may play this dish too. An attempt that ends there stays here, where it does no harm.
task follow_other_tabs {
  run while @has_saved_attempt and not @is_seeing_best
  restart on @progress

  attempt = @progress.game_to_open(@number, @way)
  if attempt != @game { show(Showing(attempt)) }
}

// Another tab has made a drop on this dish, or saved a win there.
task end_offer {
  restart on saving.drop_count(@number, @way), @progress.best.get(@number)

  forget_set_aside()
}

fn show(take other: Showing) {
  change(it => it = copy other)
  soap.clear()
}

pub fn open(chosen: DishNumber) {
  @number = chosen
  show(Showing(@progress.game_to_open(chosen, @way)))
  saving.set_current(chosen, @way)
}

pub fn open_next() { open(@progress.next_unsolved(@number, @way)) }

pub fn choose_way(chosen: Way) {
  saving.set_way(chosen)
  if chosen == @way { return }
  @way = chosen
  open(@number)
}

pub fn see_best() { show(Showing(@best else return, is_seeing_best: true)) }

pub fn drop_at(at: Point) {
  word = soap.word else return
  move = @game.try_out(Drop { word, at }) else return
  change(it => it.play(move.drop))
  soap.clear()
  saving.record(@number, @game)
  saving.count_drop(@number, @way)
  speaker.play(move)
}

pub fn undo() {
  if @game_set_aside is none { take_back_drop() } else { bring_back() }
}

// The word goes back in the field, ready to be dropped somewhere better.
fn take_back_drop() {
  undone = copy (@game.moves.last()?.drop else return)
  change(it => it.take_back_drop())
  soap.give(undone.word.text)
  saving.record(@number, @game)
}

pub fn start_over() {
  saving.give_up(@number, @game)
  change(it => it.start_over())
  soap.clear()
}

fn bring_back() {
  change(it => it.bring_back())
  soap.clear()
  saving.bring_back(@number, @game)
}

fn forget_set_aside() {
  if @game_set_aside is not none { change(it => it.forget_set_aside()) }
}

// How far the clock has got toward the scene's next tick, from 0 to 1.
pub var between_ticks = 0.0

// With reduced motion, how long the scene has waited to show its next move.
var seconds_at_rest = 0.0

pub fn watch_again() {
  @seconds_at_rest = 0.0
  change(it => it.watch_again())
}

fn step_scene() { change(it => it.step()) }

pub fn let_time_pass(seconds: F64) {
  if @shown.is_still() { return }

  // A scene that has fallen behind the game hurries.
  moves_behind = @game.moves.size - @moves_shown
  speed = if @shown.mode == :watching { 1 } else { min(2 * moves_behind - 1, 5) }
  @between_ticks += seconds * timeline.ticks_a_second * F64(speed)
  while @between_ticks >= 1.0 {
    step_scene()
    @between_ticks -= 1.0
  }
}

// For someone who has asked for less motion, a move happens all at once. If they're watching a game
// again, it rests for a second first.
pub fn skip_a_move(seconds: F64) {
  if @shown.is_still() { return }

  @seconds_at_rest += seconds
  if @shown.mode == :watching and @seconds_at_rest < 1.0 { return }
  @seconds_at_rest = 0.0

  before = @moves_shown
  while @moves_shown == before { step_scene() }
}
