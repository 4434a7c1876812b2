import ./rules/recipes
import ./rules/samples { drop_of }

fn after(texts: [Text]) -> Game {
  game.replay(recipes.pour(1), texts.map(text => drop_of(text)))
}

fn catch_up(edit shown: Showing) {
  while not shown.is_still() { shown.step() }
}

test "Start over gives a fresh dish, and all that it cleared can be brought back" {
  var shown =
    each(Showing(after(["gnu"])), Showing(after(["gnu", "duo", "bee"]), is_seeing_best: true))
  for _ in 0..each(0, 20) { shown.step() }
  before = copy shown
  shown.start_over()
  expect Showing { ..shown, set_aside: none } == Showing(after([]))
  shown.bring_back()
  expect shown == before
}

test "what was set aside outlasts a refused drop, but not a real one" {
  var shown = Showing(after(["gnu"]))
  shown.start_over()
  shown.play(Drop { ..drop_of("zip"), at: samples.at(900, 900) })
  expect shown.set_aside?.game == after(["gnu"])
  shown.play(drop_of("zip"))
  shown.bring_back()
  expect shown.game == after(["zip"])
}

test "a drop in a resumed attempt lands at once, until the dye has caught up" {
  var shown = Showing(after(["gnu"]))
  shown.play(drop_of("zip"))
  expect (shown.moves_landed(), shown.moves_drawn()) == (2, 2)
  catch_up(edit shown)
  shown.play(drop_of("duo"))
  expect (shown.moves_landed(), shown.moves_drawn()) == (2, 2)
  catch_up(edit shown)
  expect (shown.moves_landed(), shown.moves_drawn()) == (3, 3)
}
