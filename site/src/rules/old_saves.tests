// A saved game is only its drops. It's lost if one of its words leaves the list, if its dish is
// poured differently, or if a push ends somewhere else. When a test here fails, that has happened
// to people's wins, so undo the change. Don't update the test.
import codec
import json
import random
import sha256
import ./game { Drop, Game }
import ./progress { Progress, SavedDrop }
import ./recipes { DishNumber }
import ./samples { at, drop_of, word }
import ./words

// What the first release saved for someone who had won 20 dishes and begun the next.
pub const old_save: [u8] = embed "saved_progress.json"

// Word chain's save from before the forty words were added. The attempt and two of the three wins
// go on with another letter once XYLOPHONE has been used.
pub const old_chains: [u8] = embed "saved_chains.json"

// The list as it was in the first release, which had no SLEEPING.
const first_words: List<Text> = words.original.filter(text => text != "sleeping")

fn fingerprint(text: Str) -> Text { codec.hex(sha256.sha256(text)[..8]) }

fn layout(played: Game) -> Text {
  played.dish().floaters.map(it => "{Char(it.letter)} {it.at.x} {it.at.y}").join(", ")
}

test "every win in an old save is still a win, with its last drop" {
  kept = json.decode<Progress>(old_save.utf8_lossy())
  expect kept.best.size == 20 and kept.next_unsolved(1, :free) == 21
  for number, drops in kept.best {
    expect kept.best_game(number, :free)?.moves.size == drops.size
  }

  expect kept.best_game(3, :free)?.drops().map(drop => drop.word.text)
    == ["axis", "wow", "all", "lax", "eel"]
}

test "an attempt in an old save goes on from where it was" {
  kept = json.decode<Progress>(old_save.utf8_lossy())
  played = kept.game_to_open(kept.current, :free)
  expect played.moves.size == 2 and fingerprint(layout(played)) == "887c16e396d27aef"
}

test "an old chain's win is still a win, though a letter that ran out in it has new words" {
  kept = json.decode<Progress>(old_chains.utf8_lossy())
  expect kept.best.size == 3 and kept.next_unsolved(1, :chain) == 4
  for number, drops in kept.best {
    expect kept.best_game(number, :chain)?.words() == drops.map(drop => drop.word)
  }
}

test "an old chain's attempt goes on with new words, and is saved whole" {
  var kept = json.decode<Progress>(old_chains.utf8_lossy())
  var played = kept.game_to_open(1, :chain)
  expect played.words() == ["fix", "xylophone", "equinox", "zip", "pat"]
  expect played.play(drop_of("things"))
  kept.record(1, played)
  expect json.decode<Progress>(json.encode(kept)).game_to_open(1, :chain) == played
}

test "a new drop in an old chain goes by the whole list" {
  var played = json.decode<Progress>(old_chains.utf8_lossy()).game_to_open(1, :chain)
  expect played.play(drop_of("tax")) and not played.play(drop_of("bee"))
  for _ in 0..3 { _ = played.undo() }
  expect not played.play(drop_of("zip")) and played.play(drop_of("xenon"))
}

// Each word is chosen by the rules as they were, so every letter runs out in the end.
test "an old chain of the whole original list is read to its end" {
  set_time_limit(120s)
  var rng = random.new(1), unused = copy words.original, texts = List<Text>()
  while not unused.is_empty() {
    linking = unused.filter(text => text.bytes.first() == texts.last()?.bytes.last())
    next = rng.choice(if linking.is_empty() { unused } else { linking }) else panic("one is unused")
    unused.retain(text => text != next)
    texts.push(next)
  }

  var kept = Progress {}
  kept.unfinished[1] = texts.map(text => SavedDrop { word: text, x: 0, y: 0 })
  expect kept.game_to_open(1, :chain).words() == texts
}

test "the list still has every word that someone may have dropped" {
  expect (first_words.size, fingerprint(first_words.join(" "))) == (4146, "ee3e224d72b9f838")
  expect words.original.has("sleeping") and words.original.all(text => words.all.has(text))
}

test "each dish still has its target, its ring and its letters" {
  var seen = ""
  for number in List.filled_by(200, i => i + 1) + [1000, 65_536, 4_294_967_297] {
    dish = recipes.pour(DishNumber(number))
    ring = dish.ring
    seen += "{dish.target} {ring.center.x} {ring.center.y} {ring.radius} {layout(Game(dish))}\n"
  }

  expect fingerprint(seen) == "ea74dd06eb004c56"
}

// Each place is used for eight drops running, which crowds the letters against the far rim.
test "pushes still end where they did, in the open and in a crowd" {
  var seen = ""
  for number in 1..=30 {
    var played = Game(recipes.pour(number))
    for i in 0..64 {
      turn = number * 8 + i / 8
      soap = at(turn * 389 % 1400 - 700, turn * 617 % 1400 - 700)
      text = first_words[(number * 64 + i) * 211 % first_words.size]
      expect played.play(Drop { word: word(text), at: soap })
      seen += "{layout(played)}\n"
    }
  }

  expect fingerprint(seen) == "89734209ef97ff8a"
}
