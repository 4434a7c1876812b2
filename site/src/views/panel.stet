// Everything beside the dish.
import icons { Icon }
import ../session
import ./goal { Goal }
import ./word_box { Spelled, WordBox }

pub view Panel() {
  <section class="panel" aria-label="Controls">
    <div class="score">
      <h2>"Dish {session.number}"</h2>
      <p id="score">{session.game.moves.size.with_noun("drop", "drops")}</p>
    </div>
    if session.seen_dish.is_solved() {
      <Victory/>
    } else {
      <Goal/>
      <WordBox/>
      <Tools/>
    }
  </section>
}

view Tools() {
  <div class="tools">
    <button disabled={session.game.moves.is_empty()} on.click={session.undo()}>
      <Icon name={icons.undo_2}/>"Undo"
    </button>
    <button disabled={session.game.moves.is_empty()} on.click={session.start_over()}>
      <Icon name={icons.rotate_ccw}/>"Start over"
    </button>
  </div>
}

view Victory() {
  <div class="victory">
    <h3>"Gathered"</h3>
    <p class="won-word" role="status">{session.game.start.target.upper_ascii()}</p>
    <h3>"The soap you used"</h3>
    <ol id="recipe">
      for i, drop in session.game.drops() key i {
        <li class="soap"><Spelled word={drop.word.text}/></li>
      }
    </ol>
    <div class="tools">
      <button on.click={session.start_over()}><Icon name={icons.rotate_ccw}/>"Play again"</button>
    </div>
  </div>
}
