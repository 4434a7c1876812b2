// A game as it's on show, with all that has to change along with it. Opening another game replaces
// the whole value, Start over sets it aside, and Undo brings it back.
import ./art/scene { Scene }
import ./rules/game { Drop, Game }

// A dish that was won earlier is replayed quickly when it's opened, and slowly on request.
// In an attempt that's resumed, the letters are in place at once, and only the dye has to catch up.
pub type Mode = playing | resuming | revisiting | watching

pub type Showing {
  pub readonly game: Game,
  pub readonly scene: Scene,
  pub readonly mode: Mode,
  // The player has asked to see their best win, which stays even if the dish has an attempt.
  pub readonly is_seeing_best: Bool,
  // What Start over or Play again cleared away, for as long as Undo can bring it back.
  pub readonly set_aside: Frozen<Showing>? = none,
}
  // Bringing a game back would take the place of any drop that's been made since.
  claim if @set_aside is not none { @game.moves.is_empty() }

pub fn Showing.new(take game: Game, is_seeing_best: Bool = false) -> Showing {
  Showing { scene: Scene(game.start), mode: mode_for(game), game, is_seeing_best }
}

fn mode_for(opened: Game) -> Mode {
  if opened.is_won() { return :revisiting }
  if opened.moves.is_empty() { :playing } else { :resuming }
}

// Whether the scene has caught up with the game.
pub fn Showing.is_still(self) -> Bool { @scene.is_still(@game) }

// How many moves have got their letters to where they're going.
pub fn Showing.moves_landed(self) -> Int {
  if @mode == :resuming { @game.moves.size } else { @scene.moves_landed(@game) }
}

// How many moves are over, as far as the letters are concerned.
pub fn Showing.moves_drawn(self) -> Int {
  if @mode == :resuming { @game.moves.size } else { @scene.moves_shown }
}

pub fn Showing.step(edit self) { @scene.step(@game) }

// A drop that the game refuses changes nothing.
pub fn Showing.play(edit self, drop: Drop) {
  has_resumed = @mode == :resuming and @is_still()
  if not @game.play(drop) { return }
  @set_aside = none
  if has_resumed { @mode = :playing }
}

pub fn Showing.take_back_drop(edit self) {
  _ = @game.undo() else return
  @scene.rewind(@game.moves.size)
}

pub fn Showing.watch_again(edit self) {
  @mode = :watching
  @scene.rewind(0)
}

pub fn Showing.start_over(edit self) {
  var scene = copy @scene
  scene.rewind(0)
  self = Showing {
    game: Game(copy @game.start, @game.way),
    scene,
    mode: :playing,
    is_seeing_best: false,
    set_aside: Frozen.of(self),
  }
}

pub fn Showing.bring_back(edit self) {
  if @set_aside.take() is some(earlier) { self = earlier.into_owned() }
}

pub fn Showing.forget_set_aside(edit self) { @set_aside = none }
