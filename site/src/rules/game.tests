import ./samples { at, chain_of, drop_of, moo, word }

fn clear_k() -> Drop { Drop { word: word("ski"), at: at(0, -300) } }
fn fetch_o() -> Drop { Drop { word: word("so"), at: at(-950, 0) } }

test "a won game takes no more drops" {
  var game = Game(moo())
  expect game.play(clear_k()) and not game.is_won()
  expect game.play(fetch_o()) and game.is_won()
  expect not game.play(fetch_o())
  expect game.drops() == [clear_k(), fetch_o()]
}

test "soap that misses the milk doesn't count" {
  var game = Game(moo())
  expect not game.play(Drop { word: word("so"), at: at(800, 800) })
  expect game.moves.is_empty()
}

test "undo puts every letter back" {
  var game = replay(moo(), [clear_k(), fetch_o()])
  expect game.undo() == fetch_o()
  expect game == replay(moo(), [clear_k()])
  expect game.undo() == clear_k()
  expect game.undo() is none
  expect game.dish() == moo()
}

test "a chain pushes as free play does, and GRUNT, TOUR, REEF wins the first dish" {
  played = chain_of(["grunt", "tour", "reef"])
  expect played.is_won() and played.moves == replay(played.start, played.drops()).moves
  expect played.dish().floaters.map(it => "{Char(it.letter)} {it.at.x} {it.at.y}")
    == ["u -366 83", "g -275 -256", "o 108 220", "n 183 -168", "e -124 179"]
}

test "a word that breaks the chain has no forecast and isn't played" {
  var played = chain_of(["dad"])
  for text in ["dad", "bee"] {
    expect played.try_out(drop_of(text)) is none and not played.play(drop_of(text))
  }

  expect played.words() == ["dad"] and played.dish() == played.start
}

test "undo frees the word that it takes back" {
  var played = chain_of(["dad"])
  expect played.undo() == drop_of("dad") and played.play(drop_of("dad"))
}
