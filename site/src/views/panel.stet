// Everything beside the dish.
import icons { Icon }
import ../aiming
import ../rules/tally
import ../session
import ./goal { Goal }
import ./word_box { Spelled, WordBox }

pub view Panel() {
  <section class="panel" aria-label="Controls">
    <div class="score">
      <h2>"Dish {session.number}"</h2>
      <p id="score">
        <strong>{session.game.moves.size.with_noun("drop", "drops")}</strong>
        if session.par is some(par) { " · par {par}" }
      </p>
    </div>
    if session.shows_victory {
      <Victory/>
    } else {
      <Goal/>
      <WordBox/>
      <Tools/>
    }
  </section>
}

view Tools() {
  <div class="tools">
    <button disabled={session.game.moves.is_empty()} on.click={session.undo()}>
      <Icon name={icons.undo_2}/>"Undo"
    </button>
    <button disabled={session.game.moves.is_empty()} on.click={session.start_over()}>
      <Icon name={icons.rotate_ccw}/>"Start over"
    </button>
    <button
      disabled={session.game.is_won()}
      on.click={
        aiming.give_hint()
        Window.focus("dish")
      }
    >
      <Icon name={icons.lightbulb}/>"Hint"
    </button>
  </div>
}

view Victory() {
  <div class="victory">
    <h3>"Gathered"</h3>
    <p class="won-word" role="status">{session.game.start.target.upper_ascii()}</p>
    <p id="verdict">{tally.verdict(session.game.moves.size, session.par)}</p>
    <button class="primary" autofocus on.click={session.open_next()}>
      "Next dish" <Icon name={icons.arrow_right}/>
    </button>
    <h3>"The soap you used"</h3>
    <ol id="recipe">
      for i, drop in session.game.drops() key i {
        <li class="soap"><Spelled word={drop.word.text}/></li>
      }
    </ol>
    <div class="tools">
      <button on.click={session.start_over()}><Icon name={icons.rotate_ccw}/>"Play again"</button>
    </div>
  </div>
}
