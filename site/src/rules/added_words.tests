// The forty words that joined the list after people had saved games.
import ./chain { Refusal, Way }
import ./finder
import ./game { Drop, Game }
import ./recipes
import ./samples { at, chain_of, drop_of, word }
import ./words

fn places(played: Game) -> List<Text> {
  played.dish().floaters.map(it => "{Char(it.letter)} {it.at.x} {it.at.y}")
}

test "just these forty were added, with no rule for endings" {
  forty = """
    asked bigger birds books bugs colors computer dishes doing drops easier eating email friends
    hands hints keys kids looking makes older played playing really rings running runs says stars
    things trees uses using words xenon xylem years yesterday yours zones
    """
  expect words.all.filter(text => not words.original.has(text)).join(" ")
    == forty.replace("\n", " ")
  expect words.all.size == 4187
  for text in ["computers", "wording"] { expect words.find(text) is none }
}

test "each can be found and dropped in both ways, and pushes just its own letters" {
  text = words.added[each(0..40)]
  var played = Game(recipes.pour(8), each(Way.free, :chain))
  expect finder.starting_with(text, played.choices())[0] == text
  expect played.play(drop_of(text))
  for i, floater in played.start.floaters {
    pushes = text.bytes.count(letter => letter == floater.letter)
    expect played.moves[0].trails[i].stops.size == pushes
    expect pushes > 0 or played.dish().floaters[i] == floater
  }
}

test "WORDS pushes only the O" {
  played = game.replay(recipes.pour(1), [Drop { word: word("words"), at: at(500, 500) }])
  expect places(played) == ["u -109 93", "g -74 -235", "o 108 220", "n 591 -285", "e -656 236"]
}

test "RUNNING pushes the N three times" {
  played = game.replay(recipes.pour(1), [Drop { word: word("running"), at: at(700, -300) }])
  expect places(played) == ["u -205 143", "g -275 -256", "o 445 460", "n -199 -71", "e -656 236"]
}

test "XENON follows FIX, and leads on to N" {
  var played = chain_of(["fix"])
  expect played.play(Drop { word: word("xenon"), at: at(700, -300) })
  expect places(played)[2..] == ["o 393 614", "n -34 -113", "e -753 274"]
  expect chain.next_letter(played.words()) == 'n'
}

test "X hasn't run out while it has a new word" {
  played = chain_of(["fix", "xylophone", "equinox"])
  expect played.choices() == ["xenon", "xylem"]
  expect played.refusal(word("zip")) == Refusal.must_begin_with('x')
}

test "GRUNT, TOUR, REALLY, YEARS wins the first dish as a chain" {
  var played = chain_of(["grunt", "tour"])
  expect played.play(Drop { word: word("really"), at: at(-900, 300) })
  expect places(played)[4] == "e -334 212" and not played.is_won()
  expect played.play(Drop { word: word("years"), at: at(-900, 300) })
  expect places(played)[4] == "e -124 179" and played.is_won()
}
