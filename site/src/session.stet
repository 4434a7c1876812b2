// The state of the game that's being played, and everything that a player can do to it.
import ./art/scene { Scene }
import ./art/timeline
import ./rules/chain { Way }
import ./rules/game { Drop, Game }
import ./rules/geometry { Point }
import ./rules/recipes { DishNumber }
import ./saving
import ./soap
import ./speaker

// The saved way is only read as the page opens, so another tab's switch doesn't switch this one.
pub var way = saving.last_way
pub live progress = saving.kept(@way)

pub var number = @progress.current
pub var game = @progress.game_to_open(@number, @way)
pub var scene = Scene(@game.start)

// Recording a win keeps it only if it's recorded under the number of the dish that it was won on,
// and in the way that's on.
tested claim @game.start == recipes.pour(@number) and @game.way == @way

pub live next_letter = if @way == :chain { chain.next_letter(@game.words()) } else { none }

// Why the word in the field can't be dropped, though it's in the list.
pub live refusal = if soap.word is some(word) { @game.refusal(word) } else { none }
pub live is_armed = soap.word is not none and @refusal is none

pub live best = @progress.best_game(@number, @way)
pub live has_saved_attempt = @progress.unfinished.has(@number)

// The player has asked to see their best win, which stays even if the dish has an attempt.
pub var is_seeing_best = false

// Saving this game replaces the dish's saved attempt, so that has to be the one that's being
// played. A win takes no drops, so looking at one saves nothing.
tested claim if @is_seeing_best {
  @game.is_won()
} else if @has_saved_attempt {
  @game == @progress.game_to_open(@number, @way)
}

// How far the clock has got toward the scene's next tick, from 0 to 1.
pub var between_ticks = 0.0

// With reduced motion, how long the scene has waited to show its next move.
var seconds_at_rest = 0.0

// This goes up whenever the dye changes, which is how its canvas knows to paint it again.
pub var dye_version = 0

// The dish as the player sees it. The panel follows this, so that it never runs ahead of the milk.
live moves_landed = if @mode == :resuming { @game.moves.size } else { @scene.moves_landed(@game) }
pub live moves_drawn = if @mode == :resuming { @game.moves.size } else { @scene.moves_shown }
pub live have_letters_landed = @moves_landed == @game.moves.size
pub live seen_dish = copy @game.dish_after(@moves_landed)

// A dish that was won earlier is replayed quickly when it's opened, and slowly on request.
// In an attempt that's resumed, the letters are in place at once, and only the dye has to catch up.
type Mode = playing | resuming | revisiting | watching

var mode = mode_for(@game)
pub live shows_victory = (@mode is :revisiting | :watching) or @seen_dish.is_solved()

fn mode_for(opened: Game) -> Mode {
  if opened.is_won() { return :revisiting }
  if opened.moves.is_empty() { :playing } else { :resuming }
}

task finish_resuming {
  run while @mode == :resuming and @scene.is_still(@game)

  @mode = :playing
}

// Another tab may play this dish too. An attempt that ends there stays here, where it does no harm.
task follow_other_tabs {
  run while @has_saved_attempt and not @is_seeing_best
  restart on @progress

  attempt = @progress.game_to_open(@number, @way)
  if attempt != @game { show(attempt) }
}

// What Start over or Play again cleared away, for as long as Undo can bring it back.
data SetAside { game: Game, scene: Scene, mode: Mode, is_seeing_best: Bool }

var set_aside: SetAside? = none
pub live game_set_aside = copy @set_aside?.game

// Bringing a game back would take the place of any drop that's been made since.
tested claim if @set_aside is not none { @game.moves.is_empty() }

// Another tab has made a drop on this dish, or saved a win there.
task forget_set_aside {
  restart on saving.drop_count(@number, @way), @progress.best.get(@number)

  @set_aside = none
}

pub fn open(chosen: DishNumber) {
  @number = chosen
  show(@progress.game_to_open(chosen, @way))
  saving.set_current(chosen, @way)
}

pub fn choose_way(chosen: Way) {
  saving.set_way(chosen)
  if chosen == @way { return }
  @way = chosen
  open(@number)
}

pub fn see_best() {
  show(@best else return)
  @is_seeing_best = true
}

fn show(take shown: Game) {
  @game = shown
  @scene = Scene(@game.start)
  @dye_version += 1
  @mode = mode_for(@game)
  @is_seeing_best = false
  @set_aside = none
  soap.clear()
}

pub fn open_next() { open(@progress.next_unsolved(@number, @way)) }

pub fn drop_at(at: Point) {
  word = soap.word else return
  if not @game.play(Drop { word, at }) { return }
  @set_aside = none
  soap.clear()
  saving.record(@number, @game)
  saving.count_drop(@number, @way)
  speaker.play(@game.moves[@game.moves.size - 1])
}

pub fn undo() {
  if @set_aside.take() is some(earlier) { bring_back(earlier) } else { take_back_drop() }
}

// The word goes back in the field, ready to be dropped somewhere better.
fn take_back_drop() {
  undone = @game.undo() else return
  rewind(@game.moves.size)
  soap.give(undone.word.text)
  saving.record(@number, @game)
}

pub fn start_over() {
  saving.give_up(@number, @game)
  @set_aside = SetAside { game: @game, scene: @scene, mode: @mode, is_seeing_best: @is_seeing_best }
  @game = Game(@game.start, @way)
  @mode = :playing
  @is_seeing_best = false
  rewind(0)
  soap.clear()
}

fn bring_back(take earlier: SetAside) {
  @game = earlier.game
  @scene = earlier.scene
  @mode = earlier.mode
  @is_seeing_best = earlier.is_seeing_best
  @dye_version += 1
  soap.clear()
  saving.bring_back(@number, @game)
}

pub fn watch_again() {
  @mode = :watching
  @seconds_at_rest = 0.0
  rewind(0)
}

fn rewind(moves: Int) {
  @scene.rewind(moves)
  @dye_version += 1
}

pub fn let_time_pass(seconds: F64) {
  if @scene.is_still(@game) { return }

  // A scene that has fallen behind the game hurries.
  moves_behind = @game.moves.size - @scene.moves_shown
  speed = if @mode == :watching { 1 } else { min(2 * moves_behind - 1, 5) }
  @between_ticks += seconds * timeline.ticks_a_second * F64(speed)
  while @between_ticks >= 1.0 {
    @scene.step(@game)
    @between_ticks -= 1.0
  }

  @dye_version += 1
}

// For someone who has asked for less motion, a move happens all at once. If they're watching a game
// again, it rests for a second first.
pub fn skip_a_move(seconds: F64) {
  if @scene.is_still(@game) { return }

  @seconds_at_rest += seconds
  if @mode == :watching and @seconds_at_rest < 1.0 { return }
  @seconds_at_rest = 0.0

  shown = @scene.moves_shown
  while @scene.moves_shown == shown { @scene.step(@game) }
  @dye_version += 1
}
