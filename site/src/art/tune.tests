import ../rules/game { Drop }
import ../rules/samples { at, moo, word }

test "a letter rings once for each push, and a win plays the target" {
  drops = [Drop { word: word("kick"), at: at(0, -300) }, Drop { word: word("so"), at: at(-950, 0) }]
  moves = game.replay(moo(), drops).moves
  expect notes_of(moves[0]).map(note => note.seconds.round_to(2)) == [0.0, 0.64]
  expect notes_of(moves[0]).all(note => note.frequency == frequency_of('k'))
  expect notes_of(moves[1]).map(note => note.frequency) == "omoo".bytes.map(frequency_of)
}
