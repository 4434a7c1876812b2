// The letters to gather and to clear, each with a tick once it's where it belongs. Pressing one
// searches the word list for it.
import icons { Icon }
import ../art/dyes
import ../rules/tally { Mark }
import ../session
import ../soap

pub view Goal() {
  <div class="goal">
    <h3>"Gather in the ring"</h3>
    <ul id="targets">
      for i, mark in tally.target_marks(session.seen_dish) key i { <Token mark={mark}/> }
    </ul>
    <h3>"Keep out"</h3>
    <ul id="strays">
      for i, mark in tally.stray_marks(session.seen_dish) key i { <Token mark={mark}/> }
    </ul>
    <p id="left" class="sr-only" role="status">{tally.what_is_left(session.seen_dish)}</p>
  </div>
}

view Token(mark: Mark) {
  name = tally.capital(mark.letter)

  <li>
    <button
      class="plain token"
      class.stray={session.game.start.is_stray(mark.letter)}
      class.done={mark.is_done}
      style.--dye={dyes.color_of(mark.letter, session.game.start)}
      aria-label="Find words with {name}"
      aria-pressed={soap.wanted_letters.has(mark.letter)}
      on.click={soap.toggle_wanted(mark.letter)}
    >
      {name}
      if mark.is_done { <span class="tick"><Icon name={icons.check}/></span> }
    </button>
  </li>
}
