// Soap Words in Milk: drop words into a dish, and herd the letters that flee from them.
import worker
import ./hinting
import ./other_tabs  // Nothing calls this, but its tasks start with the page.
import ./session
import ./soap
import ./views/board { Board }
import ./views/panel { Panel }
import ./views/shelf { Shelf }
import ./views/victory

// The page's shared workers take jobs in turn, so they're only for what the player is waiting on.
// Any other job needs a worker of its own.
claim never uses worker.Workers except [
  hinting.find_chain_hint,
  hinting.find_par,
  victory.save_picture,
  worker.keep,
  worker.Kept.run,
]

view Page() {
  <main on.keydown={start_typing(event)}>
    <div class="table">
      <header id="top">
        <h1>"Soap Words " <em>"in"</em> " Milk"</h1>
        <p>
          "Drop a word in the dish. Only the letters it contains will flee, once for each time they appear."
        </p>
      </header>
      <Board/>
      <Panel/>
    </div>
    <Shelf/>
  </main>
}

// A letter that's typed anywhere begins a new word.
fn start_typing(event: KeyEvent) {
  if event.in_text_field or event.ctrl or event.alt or event.meta { return }
  if event.key.size != 1 or event.key.lower_ascii()[0] is not 'a'..='z' { return }
  if session.game.is_won() { return }

  event.prevent_default()
  soap.type_in(event.key)
  Window.focus("word")
}
