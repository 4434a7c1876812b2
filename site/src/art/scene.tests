import ../rules/game { Drop }
import ../rules/samples { at, game_at_par, moo, word }
import ./dyes
import ./vector { Vector }

fn kick() -> Drop { Drop { word: word("kick"), at: at(0, -300) } }
fn hum() -> Drop { Drop { word: word("hum"), at: at(500, 0) } }

fn play_out(edit scene: Scene, played: Game) {
  while not scene.is_still(played) { scene.step(played) }
}

test "a letter goes through each of its stops in turn" {
  stops = [at(100, 0), at(100, 50)]
  expect timeline.position(at(0, 0), stops, 0.0) == Vector {}
  expect timeline.position(at(0, 0), stops, 18.0) == Vector { x: 75.0 }
  expect timeline.position(at(0, 0), stops, 36.0) == Vector { x: 100.0 }
  expect timeline.position(at(0, 0), stops, 500.0) == Vector { x: 100.0, y: 50.0 }
}

test "only a letter that moves sheds dye" {
  before = picture(Game(moo()), 30.0)
  after = picture(game.replay(moo(), [kick()]), 30.0)
  for letter in "mok".bytes {
    color = dyes.color_of(letter, moo())
    shed = after.blots.count(it => it.color == color) - before.blots.count(it => it.color == color)
    expect (shed > 0) == (letter == 'k')
  }
}

test "a letter's dye is shed all along its way, just where the letter is" {
  played = game.replay(moo(), [kick()])
  color = dyes.color_of('k', moo())
  var scene = Scene(moo()), heights = List<F64>()
  while not scene.is_still(played) {
    count = scene.marbling.blots.size
    scene.step(played)
    for blot in scene.marbling.blots[count..].filter(it => it.color == color) {
      size = F64(blot.outline.size())
      center = Vector { x: blot.outline.xs.sum() / size, y: blot.outline.ys.sum() / size }
      letter = timeline.position(at(0, 200), [at(0, 435), at(0, 609)], F64(scene.tick))
      expect (center - letter).length() < 20.0
      heights.push(center.y)
    }
  }

  expect heights.size >= 4 and heights[0] < 300.0 and heights[heights.size - 1] > 540.0
}

test "the scene ends as the game's picture, whatever was undone on the way" {
  // The first move ends at tick 116, and the second at 232.
  ticks = each(0, 50, 116, 117, 232)
  var played = game.replay(moo(), [kick(), kick()]), scene = Scene(moo())
  for _ in 0..ticks { scene.step(played) }
  _ = played.undo()
  scene.rewind(1)
  expect played.play(hum())
  play_out(edit scene, played)
  expect scene.marbling == picture(played, fine_spacing)
}

test "none of the first dye sinks in an ordinary game" {
  set_time_limit(120s)
  played = game_at_par(each(8, 11))
  first = picture(Game(played.start), fine_spacing).blots.map(blot => (blot.color, blot.opacity))
  last = picture(played, fine_spacing)
  expect last.blots[..first.size].map(blot => (blot.color, blot.opacity)) == first
}

test "the shelf's picture of SLEEPING has all the dye that the dish has" {
  set_time_limit(120s)
  played = game_at_par(11)
  expect picture(played, 40.0).blots.size == picture(played, fine_spacing).blots.size
}

test "a rough picture never loses more dye than the dish does" {
  set_time_limit(180s)
  played = game_at_par(each(12, 14, 31))
  kept = picture(played, fine_spacing).blots.size
  for spacing in [30.0, 40.0, 60.0] { expect picture(played, spacing).blots.size >= kept }
}
