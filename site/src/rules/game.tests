import ./finder
import ./recipes
import ./samples { at, chain_of, drop_of, moo, word }

// The game that these drops make, for the tests of any file. It stops at the first one that can't
// be played. Saves aren't read this way, but by `restored` in progress.stet.
pub fn replay(start: Dish, drops: [Drop], way: Way = :free) -> Game {
  var played = Game(start, way)
  for drop in drops {
    if not played.play(drop) { break }
  }

  played
}

fn clear_k() -> Drop { Drop { word: word("ski"), at: at(0, -300) } }
fn fetch_o() -> Drop { Drop { word: word("so"), at: at(-950, 0) } }

fn places(played: Game) -> List<Text> {
  played.dish().floaters.map(it => "{Char(it.letter)} {it.at.x} {it.at.y}")
}

test "a won game takes no more drops" {
  var game = Game(moo())
  expect game.play(clear_k()) and not game.is_won()
  expect game.play(fetch_o()) and game.is_won()
  expect not game.play(fetch_o())
  expect game.drops() == [clear_k(), fetch_o()]
}

test "soap that misses the milk doesn't count" {
  var game = Game(moo())
  expect not game.play(Drop { word: word("so"), at: at(800, 800) })
  expect game.moves.is_empty()
}

test "undo puts every letter back" {
  var game = replay(moo(), [clear_k(), fetch_o()])
  expect game.undo() == fetch_o()
  expect game == replay(moo(), [clear_k()])
  expect game.undo() == clear_k()
  expect game.undo() is none
  expect game.dish() == moo()
}

test "WORDS pushes only the O" {
  played = replay(recipes.pour(1), [Drop { word: word("words"), at: at(500, 500) }])
  expect places(played) == ["u -109 93", "g -74 -235", "o 108 220", "n 591 -285", "e -656 236"]
}

test "RUNNING pushes the N three times" {
  played = replay(recipes.pour(1), [Drop { word: word("running"), at: at(700, -300) }])
  expect places(played) == ["u -205 143", "g -275 -256", "o 445 460", "n -199 -71", "e -656 236"]
}

test "each added word can be found and dropped in both ways, and pushes just its own letters" {
  text = words.added[each(0..40)]
  var played = Game(recipes.pour(8), each(Way.free, :chain))
  expect finder.starting_with(text, played.choices())[0] == text
  expect played.play(drop_of(text))
  for i, floater in played.start.floaters {
    pushes = text.bytes.count(letter => letter == floater.letter)
    expect played.moves[0].trails[i].stops.size == pushes
    expect pushes > 0 or played.dish().floaters[i] == floater
  }
}

test "a chain pushes as free play does, and GRUNT, TOUR, REEF wins the first dish" {
  played = chain_of(["grunt", "tour", "reef"])
  expect played.is_won() and played.moves == replay(played.start, played.drops()).moves
  expect places(played) == ["u -366 83", "g -275 -256", "o 108 220", "n 183 -168", "e -124 179"]
}

test "XENON follows FIX, and leads on to N" {
  var played = chain_of(["fix"])
  expect played.play(Drop { word: word("xenon"), at: at(700, -300) })
  expect places(played)[2..] == ["o 393 614", "n -34 -113", "e -753 274"]
  expect chain.next_letter(played.words()) == 'n'
}

test "GRUNT, TOUR, REALLY, YEARS wins the first dish as a chain" {
  var played = chain_of(["grunt", "tour"])
  expect played.play(Drop { word: word("really"), at: at(-900, 300) })
  expect places(played)[4] == "e -334 212" and not played.is_won()
  expect played.play(Drop { word: word("years"), at: at(-900, 300) })
  expect places(played)[4] == "e -124 179" and played.is_won()
}

test "X hasn't run out while it has an added word" {
  played = chain_of(["fix", "xylophone", "equinox"])
  expect played.choices() == ["xenon", "xylem"]
  expect played.refusal(word("zip")) == Refusal.must_begin_with('x')
}

test "a word that breaks the chain has no forecast and isn't played" {
  var played = chain_of(["dad"])
  for text in ["dad", "bee"] {
    expect played.try_out(drop_of(text)) is none and not played.play(drop_of(text))
  }

  expect played.words() == ["dad"] and played.dish() == played.start
}

test "undo frees the word that it takes back" {
  var played = chain_of(["dad"])
  expect played.undo() == drop_of("dad") and played.play(drop_of("dad"))
}
