// A solved dish as a picture to keep, captioned with its word and the soap that was used.
import browser
import ../rules/game { Game }
import ./dyes
import ./marbling { Marbling }
import ./milk_painter { paint_milk, start_frame, trace_circle }
import ./surface_painter { serif }
import ./vector { Vector }

const width = 1800.0
const height = 2150.0
const milk_size = 1560.0

pub fn png_of(game: Game, marbling: Marbling) -> List<u8>? {
  pen = try blank_canvas(width, height).get_context("2d")
  pen.fill_style = "#14243a"
  pen.fill_rect(0, 0, width, height)
  paint_rim(pen)

  milk = try blank_canvas(milk_size, milk_size).get_context("2d")
  start_frame(milk)
  paint_milk(milk, marbling)
  pen.draw_image(milk.canvas, (width - milk_size) / 2.0, (width - milk_size) / 2.0)

  paint_caption(pen, game)
  blob = try await pen.canvas.blob("image/png")
  (await blob.array_buffer()).list()
}

fn blank_canvas(canvas_width: F64, canvas_height: F64) -> HTMLCanvasElement {
  canvas = document.create_element("canvas")
  canvas.width = canvas_width
  canvas.height = canvas_height
  canvas
}

fn paint_rim(pen: CanvasRenderingContext2D) {
  for (margin, color) in [(50.0, "#f4f7fa"), (42.0, "#2b559a"), (37.0, "#e6ecf0")] {
    trace_circle(pen, Vector { x: width / 2.0, y: width / 2.0 }, milk_size / 2.0 + margin)
    pen.fill_style = color
    pen.fill()
  }
}

fn paint_caption(pen: CanvasRenderingContext2D, game: Game) {
  lines = [
    (game.start.target.upper_ascii(), "bold 120px", "#f0c75e", 1900.0),
    (soap_used(game), "italic 52px", dyes.milk, 1990.0),
    (signature(game), "36px", "#a5b4c6", 2085.0),
  ]

  pen.text_align = :center
  for (text, size, color, y) in lines {
    pen.font = "{size} {serif}"
    pen.fill_style = color
    pen.fill_text(text, width / 2.0, y, max_width: width - 160.0)
  }
}

fn signature(game: Game) -> Text {
  if game.way == :free { "Soap Words in Milk" } else { "Soap Words in Milk · {game.way.label}" }
}

const most_words_listed = 10

fn soap_used(game: Game) -> Text {
  words = game.drops().map(drop => drop.word.text)
  if words.size <= most_words_listed { return words.join(" · ") }
  "{words[..most_words_listed].join(" · ")} and {words.size - most_words_listed} more"
}
