// Every dish in a row, where the solved ones show their pictures and spell out the message.
import browser
import worker
import ../art/milk_painter { paint_milk, start_frame }
import ../art/scene
import ../rules/game { Game }
import ../rules/progress
import ../rules/recipes { DishNumber }
import ../session

// A small picture can do with far fewer points than the dish itself.
const thumbnail_spacing = 40.0

pub view Shelf() {
  <section class="shelf" aria-labelledby="message-title">
    <h2 id="message-title">"The message"</h2>
    <p>
      "Each dish holds one word of it, and keeps the picture of your best solution in "
      <strong id="shelf-way">{session.way.label}</strong>
      "."
    </p>
    <ol id="message">
      for i in 0..recipes.message.size { <Saucer number={DishNumber(i + 1)}/> }
    </ol>
    <h2>"More dishes"</h2>
    <p>"These take their words from the list, and never run out."</p>
    <ol id="extras">
      for number in session.progress.extra_dishes() { <Saucer number={number}/> }
    </ol>
  </section>
}

view Saucer(number: DishNumber) {
  live drops = session.progress.best.get(number) else []
  live won = progress.winning_game(number, session.way, @drops)

  <li>
    <button
      class="plain saucer"
      aria-current={number == session.number}
      on.click={
        session.open(number)
        Window.scroll_into_view("top")
      }
    >
      if @won is some(game) {
        <Picture game={game} key={@drops}/>
        <span class="word">{game.start.target}</span>
        <small>
          "Dish {number} · "
          <span class="count">{game.moves.size.with_noun("drop", "drops")}</span>
        </small>
      } else {
        <span class="milk" aria-hidden="true">{number}</span>
        <span class="word blank" aria-hidden="true">{blanks(number)}</span>
        <small>"Dish {number}"</small>
      }
    </button>
  </li>
}

fn blanks(number: DishNumber) -> Text { "·".repeat(recipes.message.get(number - 1)?.size else 3) }

// A picture takes a while to work out, so it waits until it's scrolled into view.
view Picture(game: Game) {
  var has_been_seen = false

  <canvas
    class="milk"
    width="320"
    height="320"
    aria-hidden="true"
    on.mount={
      IntersectionObserver(entries => {
        if entries.any(entry => entry.is_intersecting) { @has_been_seen = true }
      }).observe(element)
      await until @has_been_seen
      await paint(element, game)
    }
  ></canvas>
}

fn paint(canvas: HTMLCanvasElement, take game: Game) {
  pen = canvas.get_context("2d") else return
  marbling = await worker.run(() => scene.picture(game, thumbnail_spacing)) else return
  start_frame(pen)
  paint_milk(pen, marbling)
}
