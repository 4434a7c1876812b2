import ../rules/game { Drop, Game }
import ../rules/samples { at, moo, word }

test "the caption lists the soap, and counts what doesn't fit" {
  tea = Drop { word: word("tea"), at: at(0, 0) }
  expect soap_used(game.replay(moo(), [tea, Drop { ..tea, word: word("up") }])) == "tea · up"
  expect soap_used(game.replay(moo(), List.filled(13, tea))) == "{"tea · ".repeat(9)}tea and 3 more"
}

test "only a chain's picture says Word chain" {
  expect signature(Game(moo(), :chain)) == "Soap Words in Milk · Word chain"
  expect signature(Game(moo(), :free)) == "Soap Words in Milk"
}
