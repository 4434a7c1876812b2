// What takes the place of the controls once a dish is solved.
import browser
import icons { Icon }
import worker
import ../art/poster
import ../art/scene
import ../hinting
import ../playback
import ../rules/tally
import ../session
import ./word_box { Spelled }

pub view Victory() {
  live message = session.progress.whole_message(session.way)

  <div class="victory">
    <h3>"Gathered"</h3>
    <p class="won-word">{session.game.start.target.upper_ascii()}</p>
    <p id="verdict" role="status">{tally.verdict(session.game.moves.size, hinting.par)}</p>
    // This takes the focus without `autofocus`, which would scroll a small screen away from the
    // milk. The Space that made the winning drop may still be held down.
    <button
      class="primary"
      aria-describedby="verdict"
      on.mount={element.focus(prevent_scroll: true)}
      on.keydown={if event.repeat and event.key == " " { event.prevent_default() }}
      on.click={
        session.open_next()
        Window.scroll_into_view("board")
      }
    >
      "Next dish"
      <Icon name={icons.arrow_right}/>
    </button>
    <h3>"The soap you used"</h3>
    <ol id="recipe">
      for i, drop in session.game.drops() key i {
        <li class="soap" aria-current={i == session.moves_shown}>
          <Spelled word={drop.word.text}/>
        </li>
      }
    </ol>
    <Keepsakes/>
    if @message is some(sentence) {
      <h3>"You found the whole message"</h3>
      <blockquote>{sentence}</blockquote>
    }
  </div>
}

view Keepsakes() {
  var has_failed = false

  <div class="keepsakes">
    <button class="save" on.click={@has_failed = not await save_picture()}>
      <Icon name={icons.download}/>
      "Save the picture"
    </button>
    <button
      on.click={
        playback.watch_again()
        Window.scroll_into_view("board")
      }
    >
      <Icon name={icons.play}/>"Watch again"
    </button>
    if session.is_seeing_best and session.has_saved_attempt {
      <button on.click={session.open(session.number)}>
        <Icon name={icons.arrow_left}/>"Back to your attempt"
      </button>
    } else {
      <button on.click={session.start_over()}><Icon name={icons.rotate_ccw}/>"Play again"</button>
    }
  </div>
  if @has_failed {
    <p role="alert">"This browser couldn't make the picture."</p>
  }
}

// The picture is worked out afresh, since the dish on the screen may still be swirling.
fn save_picture() -> Bool {
  game = copy session.game
  marbling = await worker.run(() => scene.picture(game, scene.fine_spacing)) else return false
  png = await poster.png_of(game, marbling) else return false
  Files.download(Files.from_bytes("soap-words-{game.start.target}.png", "image/png", png))
  true
}
