// Every dish in a row, where the solved ones show their pictures and spell out the message.
import browser
import worker
import ../art/currents
import ../art/marbling { Marbling }
import ../art/milk_painter { paint_milk, start_frame }
import ../art/scene
import ../rules/game { Game }
import ../rules/progress
import ../rules/recipes { DishNumber }
import ../session

// A small picture can do with far fewer points than the dish itself.
const thumbnail_spacing = 40.0

pub view Shelf() {
  <section class="shelf" aria-labelledby="message-title">
    <h2 id="message-title">"The message"</h2>
    <p>
      "Each dish holds one word of it, and keeps the picture of your best solution in "
      <strong id="shelf-way">{session.way.label}</strong>
      "."
    </p>
    <ol id="message">
      for i in 0..recipes.message.size { <Saucer number={DishNumber(i + 1)}/> }
    </ol>
    <h2>"More dishes"</h2>
    <p>"These take their words from the list, and never run out."</p>
    <ol id="extras">
      for number in session.progress.extra_dishes() { <Saucer number={number}/> }
    </ol>
  </section>
}

view Saucer(number: DishNumber) {
  live drops = session.progress.best.get(number) else []
  live won = progress.winning_game(number, session.way, @drops)

  <li>
    <button
      class="plain saucer"
      aria-current={number == session.number}
      on.click={
        session.open(number)
        Window.scroll_into_view("top")
      }
    >
      if @won is some(game) {
        <Picture game={game} key={@drops}/>
        <span class="word">{game.start.target}</span>
        <small>
          "Dish {number} · "
          <span class="count">{game.moves.size.with_noun("drop", "drops")}</span>
        </small>
      } else {
        <span class="milk" aria-hidden="true">{number}</span>
        <span class="word blank" aria-hidden="true">{blanks(number)}</span>
        <small>"Dish {number}"</small>
      }
    </button>
  </li>
}

fn blanks(number: DishNumber) -> Text { "·".repeat(recipes.message.get(number - 1)?.size else 3) }

// A picture takes a while to work out, so that's done only while it's in view.
view Picture(game: Game) {
  var blank_canvas: HTMLCanvasElement? = none
  var is_in_view = false

  task paint_when_seen {
    run while @is_in_view and @blank_canvas is not none

    pen = @blank_canvas?.get_context("2d") else return
    marbling = await work_out(game) else return
    start_frame(pen)
    paint_milk(pen, marbling)
    @blank_canvas = none
  }

  <canvas
    class="milk"
    width="320"
    height="320"
    aria-hidden="true"
    on.mount={
      @blank_canvas = element
      IntersectionObserver(entries => {
        for entry in entries { @is_in_view = entry.is_intersecting }
      }).observe(element)
    }
  ></canvas>
}

var pictures_under_way = 0

// Each picture has a worker of its own, and together they leave a core free for the dish.
fn work_out(game: Game) -> Marbling? {
  most_at_once = max(1.0, navigator.hardware_concurrency - 1.0)
  await until F64(@pictures_under_way) < most_at_once
  @pictures_under_way += 1
  on_exit(() => @pictures_under_way -= 1)

  // A browser lets a stopped worker go on with its job for a while, so each job is just one move.
  var kept = try await worker.keep(() => currents.first_dye(game.start, thumbnail_spacing))
  for i in 0..game.moves.size {
    await kept.run((edit dye) => scene.stir_by_move(edit dye, game, i))
  }

  await kept.run(dye => dye)
}
