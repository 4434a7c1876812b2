// Everything beside the dish.
import icons { Icon }
import ../hinting
import ../rules/chain { Way }
import ../session
import ../speaker
import ./chain_so_far { ChainSoFar }
import ./goal { Goal }
import ./victory { Victory }
import ./word_box { WordBox }

pub view Panel() {
  <section class="panel" aria-label="Controls">
    <div class="score">
      <h2>"Dish {session.number}"</h2>
      <p id="score">
        <strong>{session.game.moves.size.with_noun("drop", "drops")}</strong>
        if hinting.par is some(par) { " · par {par}" }
      </p>
      <button
        class="ghost icon small"
        aria-label="Sound"
        aria-pressed={speaker.is_on}
        on.click={speaker.toggle()}
      >
        <Icon name={if speaker.is_on { icons.volume_2 } else { icons.volume_x }}/>
      </button>
    </div>
    <Ways/>
    if session.shows_victory {
      <Victory/>
    } else {
      <Goal/>
      if session.way == :chain { <ChainSoFar/> }
      <WordBox/>
      <Tools/>
      <WaysBack/>
    }
  </section>
}

view Ways() {
  <div class="segmented" role="group" aria-label="Way to play">
    for way in Way.all {
      <button aria-pressed={way == session.way} on.click={session.choose_way(way)}>
        {way.label}
      </button>
    }
  </div>
}

view Tools() {
  <div class="tools">
    <button
      disabled={session.game.moves.is_empty() and session.game_set_aside is none}
      on.click={session.undo()}
    >
      <Icon name={icons.undo_2}/>"Undo"
    </button>
    <button disabled={session.game.moves.is_empty()} on.click={session.start_over()}>
      <Icon name={icons.rotate_ccw}/>"Start over"
    </button>
    <button
      disabled={session.game.is_won()}
      on.click={
        hinting.give_hint()
        Window.focus("dish")
      }
    >
      <Icon name={icons.lightbulb}/>"Hint"
    </button>
  </div>
}

view WaysBack() {
  <div class="ways-back">
    <p id="way-back" role="status">
      if session.game_set_aside is some(game) {
        "Undo brings back your {if game.is_won() { "win" } else { "attempt" }}."
      }
    </p>
    // A winning drop is saved before its letters land, and this shouldn't give that away.
    if session.best is not none and not session.game.is_won() {
      <button
        on.click={
          session.see_best()
          Window.scroll_into_view("top")
        }
      >
        <Icon name={icons.trophy}/>"See your best"
      </button>
    }
  </div>
}
