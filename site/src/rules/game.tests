import ./samples { at, moo, word }

fn clear_k() -> Drop { Drop { word: word("ski"), at: at(0, -300) } }
fn fetch_o() -> Drop { Drop { word: word("so"), at: at(-950, 0) } }

test "a won game takes no more drops" {
  var game = Game(moo())
  expect game.play(clear_k()) and not game.is_won()
  expect game.play(fetch_o()) and game.is_won()
  expect not game.play(fetch_o())
  expect game.drops() == [clear_k(), fetch_o()]
}

test "soap that misses the milk doesn't count" {
  var game = Game(moo())
  expect not game.play(Drop { word: word("so"), at: at(800, 800) })
  expect game.moves.is_empty()
}

test "undo puts every letter back" {
  var game = replay(moo(), [clear_k(), fetch_o()])
  expect game.undo() == fetch_o()
  expect game == replay(moo(), [clear_k()])
  expect game.undo() == clear_k()
  expect game.undo() is none
  expect game.dish() == moo()
}
