// The dish that's open, and everything that a player can do to it.
import ./rules/chain { Way }
import ./rules/game { Drop, Game }
import ./rules/geometry { Point }
import ./rules/recipes { DishNumber }
import ./saving
import ./showing { Showing }
import ./soap
import ./speaker

// The saved way is only read as the page opens, so another tab's switch doesn't switch this one.
pub var way = saving.last_way
pub live progress = saving.kept(@way)

pub var number = @progress.current
pub live best = @progress.best_game(@number, @way)
pub live has_saved_attempt = @progress.unfinished.has(@number)

// This changes at every tick of a move, so a view reads just the live values below.
pub var shown = Showing(@progress.game_to_open(@number, @way))

// The dye is slow to paint, so its canvas is painted again only when this has gone up.
pub var dye_version = 0

// Every change to what's shown goes through here.
fn change(make_change: fn(edit Showing)) {
  make_change(edit @shown)
  @dye_version += 1
}

pub live game = @shown.game
pub live is_seeing_best = @shown.is_seeing_best
pub live game_set_aside = copy @shown.set_aside?.game
pub live moves_shown = @shown.scene.moves_shown

// The dish as the player sees it. The panel follows this, so that it never runs ahead of the milk.
live moves_landed = @shown.moves_landed()
pub live have_letters_landed = @moves_landed == @game.moves.size
pub live seen_dish = copy @game.dish_after(@moves_landed)
pub live shows_victory = (@shown.mode is :revisiting | :watching) or @seen_dish.is_solved()

pub live next_letter = if @way == :chain { chain.next_letter(@game.words()) } else { none }

// Why the word in the field can't be dropped, though it's in the list.
pub live refusal = if soap.word is some(word) { @game.refusal(word) } else { none }
pub live is_armed = soap.word is not none and @refusal is none

// Recording a win keeps it only if it's recorded under the number of the dish that it was won on,
// and in the way that's on.
tested claim @game.start == recipes.pour(@number) and @game.way == @way

// Saving this game replaces the dish's saved attempt, so that has to be the one that's being
// played. other_tabs.stet sees to that. A win takes no drops, so looking at one saves nothing.
tested claim if @is_seeing_best {
  @game.is_won()
} else if @has_saved_attempt {
  @game == @progress.game_to_open(@number, @way)
}

pub fn show(take game: Game, is_seeing_best: Bool = false) {
  change(it => it = Showing(game, is_seeing_best: is_seeing_best))
  soap.clear()
}

pub fn open(chosen: DishNumber) {
  @number = chosen
  show(@progress.game_to_open(chosen, @way))
  saving.set_current(chosen, @way)
}

pub fn open_next() { open(@progress.next_unsolved(@number, @way)) }

pub fn choose_way(chosen: Way) {
  saving.set_way(chosen)
  if chosen == @way { return }
  @way = chosen
  open(@number)
}

pub fn see_best() { show(@best else return, is_seeing_best: true) }

pub fn drop_at(at: Point) {
  word = soap.word else return
  move = @game.try_out(Drop { word, at }) else return
  change(it => it.play(move.drop))
  soap.clear()
  saving.record(@number, @game)
  saving.count_drop(@number, @way)
  speaker.play(move)
}

pub fn undo() {
  if @game_set_aside is none { take_back_drop() } else { bring_back() }
}

// The word goes back in the field, ready to be dropped somewhere better.
fn take_back_drop() {
  undone = copy (@game.moves.last()?.drop else return)
  change(it => it.take_back_drop())
  soap.give(undone.word.text)
  saving.record(@number, @game)
}

pub fn start_over() {
  saving.give_up(@number, @game)
  change(it => it.start_over())
  soap.clear()
}

fn bring_back() {
  change(it => it.bring_back())
  soap.clear()
  saving.bring_back(@number, @game)
}

pub fn forget_set_aside() {
  if @game_set_aside is not none { change(it => it.forget_set_aside()) }
}

// These two are for playback.stet, which says when the scene moves.
pub fn step_scene() { change(it => it.step()) }
pub fn watch_again() { change(it => it.watch_again()) }
